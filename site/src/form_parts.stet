// The fields that several forms share.
import editing { Draft }
import ../../share/ports { Port, Region }

// An input and its label. If what's typed is refused, Stet puts the reason after the label, inside
// the div.
pub view Field(label: Str, ...input) {<div><label>{label} <input .../></label></div>}

pub view PortField(label: Str, edit value: Draft<Port>) {
  <div>
    <label>
      {label}
      <select value={edit @value} required>
        <option value="">"Choose a port"</option>
        for region in Region.all {
          <optgroup label={region.label}>
            for harbor in Port.all if harbor.region == region {
              <option value={harbor.name}>{harbor.label}</option>
            }
          </optgroup>
        }
      </select>
    </label>
  </div>
}
