// Reads what the player types.
import ./comet { Direction }
import ./flight { HopCount }
import ./orientation { Side }
import ./puzzle { Number }

pub type Command =
  | hops(List<Direction>)
  | undo(HopCount)
  | restart
  | start(Side)
  | beacons
  | hint
  | next
  | comet(Number)
  | look
  | help
  | quit

// Returns none for a line that isn't a command. A line with one bad word makes no hops at all.
pub fn parse(line: [u8]) -> Command? {
  text = (try line.utf8()).lower_ascii()
  words = text.words().list()
  match words {
    [] | ["look"] => :look
    ["u"] | ["undo"] => :undo(1)
    ["u", digits] | ["undo", digits] => :undo(try parse_count(digits))
    ["r"] | ["restart"] => :restart
    ["start", name] => :start(try Side.from_name(name))
    ["b"] | ["beacons"] => :beacons
    ["h"] | ["hint"] => :hint
    ["next"] => :next
    ["comet", digits] => :comet(try Number.of(try digits.to_int()))
    ["?"] | ["help"] => :help
    ["q"] | ["quit"] => :quit
    else => {
      directions = words.filter_map(word => parse_direction(word))
      if directions.size == words.size { :hops(directions) } else { none }
    }
  }
}

// A number that's too large for an Int still means more hops than any flight has.
fn parse_count(word: Str) -> HopCount? {
  if word.to_int() is some(count) { return HopCount.of(count) }

  digits = word.trim_prefix("+")
  if digits != "" and digits.bytes.all(byte => byte.is_digit()) { Int.max_value() } else { none }
}

fn parse_direction(word: Str) -> Direction? {
  Direction.all.first_where(
    direction => word == direction.name or word == direction.name.first_bytes(1)
  )
}

expect parse(" N east\ts  West ") == :hops([:north, :east, :south, :west])
expect parse("comet 12") == :comet(12)
expect parse("") == :look
expect parse("undo") == :undo(1)
expect parse("U 2") == :undo(2)
expect parse("undo 99999999999999999999") == :undo(Int.max_value())

test "undo takes one whole number, from 1 up" {
  count =
    each("0", "-1", "+", "1.5", "2 2", "2x", "-99999999999999999999", "000000000000000000000000")
  expect parse("undo {count}") is none
}

test "start takes the name of one side, in any letter case" {
  names = ["legs", "Antenna", "CAMERA", "battery", "dRiLl", "anchor"]
  for at, name in names { expect parse("Start {name}") == :start(Side.all[at]) }
  for rest in ["", "top", "n", "leg", "drill legs"] { expect parse("start {rest}") is none }
}

test "a line that isn't a command is refused whole" {
  expect parse(each("n x", "new", "comet", "comet 0", "comet 99999999999999999999", "undo n"))
    is none
  expect parse([0xff]) is none
}
