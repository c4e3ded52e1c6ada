// The form in which a broker sets the return fee.
import editing { Draft }
import widgets/toasts
import ../../share/fees { Tariff, euros }
import ../../share/passages { Route }
import ../../src/tariff
import ./form_parts { Field }

const example = Route { from: :athens, to: :mykonos }

pub view TariffForm(saved: Tariff) {
  var draft = Draft.of(saved)

  <form
    class="short-form"
    edits={edit @draft}
    key={1}
    on.submit={
      await Server.tariff.update(form)
      toasts.show("The fee has been saved.", kind: :success)
    }
  >
    <div class="field-pair">
      <Field label="Call-out charge (€)" type="number" value={edit @draft.call_out} required/>
      <Field label="Per nautical mile (€)" type="number" value={edit @draft.per_mile} required/>
    </div>
    if @draft.value() is some(typed) {
      <output class="muted">
        "{example.label()} is {example.miles()} miles, so its fee is {euros(typed.fee(example))}."
      </output>
    }
    <div><button>"Save the fee"</button></div>
  </form>
}
