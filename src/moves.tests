// What a player may do next, for the tests that generate their play. Each of those narrows Move to
// the cases that its rule is about.
import ./players { Player }
import ./prose
import ./puzzle { Puzzle }
import ./words { Word }

pub type Move =
  | say(Word)
  | pad            // a known word that changes nobody's waving
  | mumble         // unknown words
  | letters(Text)  // this text without its control characters
  | any_keys(Text)
  | paste(Text)  // this text, followed by the keys that would answer Yes
  | erase
  | clear
  | enter
  | escape
  | tab
  | letter_g
  | letter_q
  | type_answer
  | send_answer
  | give_up
  | resize(u8, u8)

// Returns the keys of a move that sends them all at once.
pub fn Move.keys(self, dealt: Puzzle) -> Text {
  match self {
    :say(word) => " {word.spelling()}"
    :pad => " AND"
    :mumble => ", Nor É 4"
    :letters(text) => text.char_list().filter(char => char >= ' ').map(char => "{char}").join("")
    :any_keys(text) => text
    :erase => "\x7f"
    :clear => "\x15"
    :enter => "\r"
    :escape => "\x1b"
    :tab => "\t"
    :letter_g => "g"
    :letter_q => "q"
    :type_answer => "\x15{prose.tell(dealt.answer)}"
    :send_answer => Move.type_answer.keys(dealt) + "\r"
    :paste(_) | :give_up | :resize(..) => panic("this move takes more than one run of keys")
  }
}

// Returns the text that's then on the screen.
pub fn make_move(edit player: Player, move: Move) -> Text {
  match move {
    // As an event, the text can't end its own paste.
    :paste(text) => {
      player.session.send_event(:paste("{text}\t\r"))
      player.press("")
    }
    :give_up => player.give_up()
    :resize(columns, rows) => player.resize((columns, rows))
    else => player.press(move.keys(player.puzzle()))
  }
}
