// The wording of each line that begins with a tick. It says what happened, or heads a drawing or a
// table.
import ./drawing
import ./grid { Square }
import ./robot { Correction }
import ./stretch { Ending }
import ./world { Repeated }

pub type Notice =
  | carried(name: Str, to: Square, believed: Square)
  | all_in_place(name: Str)
  | map_moved(read Correction)
  | robot_unmoved(name: Str, believed: Square, latest_map: Int)
  | crashed(name: Str)
  | restarted(name: Str)
  | link_cut(Str, Str)
  | link_joined(Str, Str)
  | repeated(sender: Str, receiver: Str, Repeated)
  | stretch_ended(name: Str, Ending)
  | drawing(caption: Str)
  | scores(Square)
  | holdings(name: Str)

pub fn Notice.line(self, tick: Int) -> Text {
  what = match self {
    :carried(name, to, believed) => "{name} is carried to {to}, and thinks it's at {believed}"
    :all_in_place(name) => "{name} finds all its maps in place"
    :map_moved(Correction { id, from, to }) =>
      "{id.author} moves its map {id.number} from {from} to {to}"
    :robot_unmoved(name, believed, latest_map) =>
      "{name} still thinks it's at {believed}, since its latest map is {latest_map}"
    :crashed(name) => "{name} crashes, and loses its peers' maps"
    :restarted(name) => "{name} restarts"
    :link_cut(a, b) => "the link between {a} and {b} is cut"
    :link_joined(a, b) => "the link between {a} and {b} is joined"
    :repeated(sender, receiver, Repeated { maps, news }) => {
      messages = maps.with_noun("message", "messages")
      "{sender} repeats {messages} to {receiver}, {news} of them news"
    }
    :stretch_ended(name, :out_of_moves(made)) => "{name} stops exploring, after {moves(made)}"
    :stretch_ended(name, :no_lookout(made)) =>
      "{name} finds nothing more to explore, after {moves(made)}"
    :drawing(caption) => {
      title = if caption.is_empty() { "the maps" } else { caption }
      "{title}   ({drawing.legend()})"
    }
    :scores(square) => "square {square}"
    :holdings(name) => "{name} holds"
  }

  "tick {tick}: {what}"
}

// This can't use `with_noun`, which would print 1,482. A count of moves has no commas, though a
// count of messages has.
fn moves(count: Size) -> Text {
  if count == 1 { "1 move" } else { "{count} moves" }
}
