// For a mutation that refuses a text itself, in the words that a form uses for that text's type.
import json { Json }
import ../share/credential { Explanation }
import ../share/geography { TownName }
import ./state { UserName }

pub const explanation = message_of<Explanation>()
pub const town_name = message_of<TownName>()
pub const user_name = message_of<UserName>()

// A `where` can't take its message from a constant. So as the server is built, this has the type
// refuse an empty text, and keeps what it says.
fn message_of<T: Json + Owned>() -> Text {
  _ = json.decode<T>(`""`) catch refusal { return "{refusal.reason}" }
  panic("the type has to refuse an empty text")
}
