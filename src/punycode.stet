// Writes an international host name in ASCII (RFC 3492), since URLs can't hold it as it is.
import unicode

const digits = "abcdefghijklmnopqrstuvwxyz0123456789"
const max_label_size = 63  // DNS's limit

// Returns none if the link has no host, or one that DNS couldn't hold.
pub fn with_ascii_host(link: Str) -> Text? {
  (scheme, some(after)) = link.cut_text("//") else return none
  authority = after[..after.find_in(ascii_set("/?#")) else after.size]
  host_start = if authority.find_last('@') is some(at) { at + 1 } else { 0 }
  (login, rest) = (after[..host_start], after[host_start..])
  host_end = rest.find_in(ascii_set(":/?#")) else rest.size
  host = unicode.lower(rest[..host_end])

  var labels = List<Text>()
  for label in host.split('.') {
    if label.char_count() > max_label_size { return none }
    labels.push(if label.is_ascii() { label } else { "xn--{encoded(label)}" })
  }

  "{scheme}//{login}{labels.join(".")}{rest[host_end..]}"
}

// Follows section 6.3 of the RFC, and has its names and constants.
fn encoded(label: Str) -> Text {
  codes = label.char_list().map(character => Int(character))
  var output = ""
  for character in label.chars {
    if Int(character) < 128 { output.push_char(character) }
  }

  basic = output.size
  if basic > 0 { output.push('-') }

  var handled: Int = basic, n = 128, delta = 0, bias = 72
  while codes.filter(code => code >= n).min() is some(next) {
    delta += (next - n) * (handled + 1)
    for code in codes {
      if code < next { delta += 1 }
      if code != next { continue }

      output.add(variable_length(delta, bias))
      bias = adapted(delta, handled + 1, is_first: handled == basic)
      delta = 0
      handled += 1
    }

    delta += 1
    n = next + 1
  }

  output
}

fn variable_length(number: Int, bias: Int) -> Text {
  var output = "", q = number, k = 36
  loop {
    t = (k - bias).clamp(1, 26)
    if q < t { return output + digits[q..q + 1] }

    digit = t + (q - t) % (36 - t)
    output.add(digits[digit..digit + 1])
    q = (q - t) / (36 - t)
    k += 36
  }
}

fn adapted(last_delta: Int, count: Int, is_first: Bool) -> Int {
  var delta = last_delta / (if is_first { 700 } else { 2 }), k = 0
  delta += delta / count
  while delta > 455 {
    delta /= 35
    k += 36
  }

  k + 36 * delta / (delta + 38)
}

test "labels are encoded as Python's codec does" {
  expect encoded("bücher-straße") == "bcher-strae-46a18a"
  expect encoded("почемужеонинеговорят") == "b1abfaaep3albeefbb4a8af7ewj"
  expect encoded("他们为什么不说中文") == "ihqwcrb4cv8a8dqg056pqjye"
  expect encoded("a😀é") == "a-bga05959a"
}

test "only the host changes" {
  expect with_ascii_host("//www.München.example:81/ü") == "//www.xn--mnchen-3ya.example:81/ü"
  expect with_ascii_host("//{"ü".repeat(64)}.example/") is none
}
