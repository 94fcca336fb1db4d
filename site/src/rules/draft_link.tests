import ../helpers/links { signed }
import ../helpers/small_maps { in_a_row, named }
import ./draft { name_from }

const row = in_a_row(3)

test "a draft comes back from its link, whatever its names" (west: Text, east: Text) {
  draft = Draft(row, [name_from(west), name_from(east), name_from(east)]) catch _ { return }
  expect read_link(3, row, write_link(draft)) == draft
}

test "a link that's cut short, or has any one letter changed, is refused" {
  link = write_link(Draft(row, named(["Sertão", "Sertão", `Centro, "Sul" & São João`])))
  for at in 0..link.size {
    expect read_link(3, row, link[..at]) is none
    for letter in "ABCDQgw019-_ é".chars {
      changed = "{link[..at]}{letter}{link[at + 1..]}"
      expect changed == link or read_link(3, row, changed) is none
    }
  }
}

// Links that have been sent have to go on opening, so this is written out.
test "the format stays as it is" {
  link = signed(`{"names":["A","B"],"regions":[0,0,1]}`)
  expect read_link(3, row, link)?.names == ["A", "A", "B"]
}

test "a right checksum doesn't let in a draft that breaks the rules" {
  body = each(
    `{"names":["A","B"],"regions":[0,1,0]}`,
    `{"names":["A","B"],"regions":[0,1]}`,
    `{"names":["A","B"],"regions":[0,1,1,1]}`,
    `{"names":["A","B"],"regions":[0,1,2]}`,
    `{"names":["A",""],"regions":[0,1,1]}`,
    `{"names":["A"," a"],"regions":[0,1,1]}`,
    `{"names":["A","B"," A"],"regions":[0,1,2]}`,
    `{"names":["A","a"],"regions":[0,1,1]}`,
  )
  expect read_link(3, row, signed(body)) is none
}

test "no text makes the reader panic" (text: Text) {
  _ = read_link(3, row, text)
  _ = read_link(3, row, signed(text))
}
