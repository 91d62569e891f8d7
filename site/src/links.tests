import random
import ./levels { Level }
import ./poses { Poses }
import ./samples { described, dragged_at_random, textbook, typed_at_random }
import ./search { best_picture }

fn sealed(body: Str) -> Text { "{body}/{crc.crc32(0, body).hex(8)}" }

fn seen(drawing: Drawing) -> List<Text> {
  described(drawing.history, event => "{drawing.places[event]}")
}

fn textbook_links() -> List<Text> {
  var rng = random.new(1)
  links_to(best_picture(edit rng, read_history(textbook))).map(link => link.fragment())
}

test "a link that has been handed out goes on opening" {
  link = read_link("explore/A:2,B:1,A1-B1/100,700,400/f4299daa") else panic("it was refused")
  expect link.purpose == :explore and seen(link.drawing) == ["A1@100", "A2@700", "B1@400A1"]
}

test "a link opens on just the picture that was shared, however it was dragged" (
  seed: u32,
  level: Level?,
  moves: List<(u8, u16)>,
) {
  var rng = random.new(seed)
  start = match level {
    some(size) => Poses(edit rng, size).first
    none => best_picture(edit rng, typed_at_random(edit rng))
  }

  drawing = dragged_at_random(start, moves)
  links = links_to(drawing)
  expect links.size == if is_too_small(drawing.history) { 1 } else { 2 }
  for link in links {
    opened = read_link(link.fragment()) else panic("it was refused")
    expect opened.purpose == link.purpose and seen(opened.drawing) == seen(drawing)
  }
}

test "a link that has lost any run of its characters is refused" {
  for text in textbook_links() {
    for from in 0..text.size {
      for to in from + 1..=text.size { expect read_link("{text[..from]}{text[to..]}") is none }
    }
  }
}

test "a link with a digit changed is refused" {
  for text in textbook_links() {
    for at, byte in text.bytes {
      if byte is '0'..='8' {
        expect read_link("{text[..at]}{Char(byte + 1)}{text[at + 1..]}") is none
      }
    }
  }
}

test "an impossible history or picture is refused, even with the right checksum" {
  expect read_link(sealed("explore/A:2,B:1,A1-B1/0,1000,30")) is not none
  body = each(
    "explore/A:2,B:2,A2-B1,B2-A1/0,100,200,300",
    "explore/A:2/0,100",
    "explore/A:2,B:1,A1-B1/500,700,400",
    "explore/A:2,B:1,A1-B1/100,700,100",
    "explore/A:2,B:1,A1-B1/100,50,400",
    "explore/A:2,B:1,A1-B1/100,101,400",
    "explore/A:2,B:1,A1-B1/100,1001,400",
    "explore/A:2,B:1,A1-B1/-1,700,400",
    "explore/A:2,B:1,A1-B1/100,9223372036854775807,400",
    "explore/A:2,B:1,A1-B1/100,700",
    "explore/A:2,B:1,A1-B1/100,700,400,900",
    "quiz/A:2,B:1,A1-B1/100,700,400",
    "drill/A:2,B:1,A1-B1/100,700,400",
  )

  expect read_link(sealed(body)) is none
}
