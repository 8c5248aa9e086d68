// Reads what the player types.
import ./comet { Direction }
import ./puzzle { Number }

pub type Command =
  | hops(List<Direction>)
  | undo
  | restart
  | hint
  | next
  | comet(Number)
  | look
  | help
  | quit

// Returns none for a line that isn't a command. A line with one bad word makes no hops at all.
pub fn parse(line: [u8]) -> Command? {
  text = (try line.utf8()).lower_ascii()
  words = text.words().list()
  match words {
    [] | ["look"] => :look
    ["u"] | ["undo"] => :undo
    ["r"] | ["restart"] => :restart
    ["h"] | ["hint"] => :hint
    ["next"] => :next
    ["comet", digits] => :comet(try Number.of(try digits.to_int()))
    ["?"] | ["help"] => :help
    ["q"] | ["quit"] => :quit
    else => {
      directions = words.filter_map(word => parse_direction(word))
      if directions.size == words.size { :hops(directions) } else { none }
    }
  }
}

fn parse_direction(word: Str) -> Direction? {
  Direction.all.first_where(way => word == way.name or word == way.name.first_bytes(1))
}

expect parse(" N east\ts  West ") == :hops([:north, :east, :south, :west])
expect parse("comet 12") == :comet(12)
expect parse("") == :look

test "a line that isn't a command is refused whole" {
  expect parse(each("n x", "new", "comet", "comet 0", "comet 99999999999999999999", "undo n"))
    is none
  expect parse([0xff]) is none
}
