// Names the saved pictures. If two had the same name, one apartment's valves would replace
// another's.
import unicode

pub const overview = "building.svg"

// Whatever a file system might not take is written as in a URL, so 2/1 is shutoff-2%2F1.svg.
pub fn for_shutoff(apartment: Str) -> Text {
  claim decodes_to(result, "shutoff-".bytes + apartment.bytes + ".svg".bytes)

  var name = "shutoff-"
  spec var plain: [u8] = name.bytes
  for c in apartment.chars {
    invariant decodes_to(name, plain) and plain + _rest.bytes == "shutoff-".bytes + apartment.bytes

    piece = if unicode.is_letter(c) { "{c}" } else { "{c}".percent_encode() }
    proof decodes_in_pieces(name, plain, piece, "{c}")
    spec plain += "{c}".bytes
    name.add(piece)
  }

  proof decodes_in_pieces(name, plain, ".svg", ".svg")
  name + ".svg"
}

pub spec fn decodes_to(encoded: [u8], plain: [u8]) -> Bool {
  encoded.percent_decoded(false) == some(plain)
}

proof fn decodes_in_pieces(head: [u8], plain_head: [u8], tail: [u8], plain_tail: [u8]) {
  require decodes_to(head, plain_head), decodes_to(tail, plain_tail)
  claim decodes_to(head + tail, plain_head + plain_tail)
  decreases head.size

  if head.size > 0 {
    spec width = if head[0] == '%' { 3 } else { 1 }
    decodes_in_pieces(head[width..], plain_head[1..], tail, plain_tail)
  }
}

pub proof fn names_differ(one: Str, other: Str) {
  claim for_shutoff(one) != overview
  claim if one != other { for_shutoff(one) != for_shutoff(other) }
}
