// Who may see and do what. An export that's only for brokers takes `Staff`, and the others get
// their rows from these functions.
import server/backend { User }
import ./roles { Role }

pub fn is_broker(user: User) -> Bool { user.role >= Role.broker.rank() }
