fn apartment(name: Str) -> Job { Job { scope: :apartment, name, apartment: 0, feeds: [] } }

fn feed(name: Str) -> Job { Job { ..apartment(name), scope: :feed } }

fn file_alone(name: Str) -> Text { for_shutoffs([apartment(name)])[name] }

test file_alone {
  "2/1"       => "shutoff-2-1.svg"
  "4:bath"    => "shutoff-4-bath.svg"
  "3/2:Küche" => "shutoff-3-2-Küche.svg"
  "#12"       => "shutoff--12.svg"
  "5°A"       => "shutoff-5-A.svg"
  "7½"        => "shutoff-7½.svg"
  "33"        => "shutoff-33.svg"
  "2%2F1"     => "shutoff-2-2F1.svg"
  "Ü#4"       => "shutoff-Ü-4.svg"
}

test plain {
  "a-b.c_d~e" => "a-b.c_d~e"
  "../..\\a"  => "..-..-a"
  "a/:?b"     => "a---b"
  "東棟Ⅳ٣²"   => "東棟Ⅳ٣²"
  "🏠1"       => "-1"
}

test "a mark stays only if it's on a letter" {
  for name in ["Ku\u{308}che", "e\u{323}\u{302}", "रसोई", "ห้องน้ำ", "A\u{20dd}"] {
    expect plain(name) == name
  }

  expect plain("র\u{200d}\u{9cd}য") == "র-\u{9cd}য"
  expect plain("\u{301}a") == "-a"
  expect plain("a/\u{301}") == "a--"
  expect plain("a1\u{20e3}") == "a1-"
}

// The order of the jobs mustn't matter.
fn expect_stems(jobs: [Job], stems: [Str]) {
  files = for_shutoffs(jobs)
  expect jobs.map(job => files[job.name]) == stems.map(stem => "shutoff-{stem}.svg")
  expect for_shutoffs(jobs.reversed()) == files
}

test "in a clash, an apartment that's spelled as its file keeps it, and others aren't touched" {
  expect_stems([apartment("2/1"), apartment("2-1"), apartment("2/2")], ["2-1~2f", "2-1", "2-2"])
  expect_stems([feed("4:bath"), apartment("4-Bath")], ["4-bath~3a", "4-Bath"])
}

test "in a clash, an apartment comes before a feed, and of equals none keeps the plain name" {
  expect_stems([feed("2:1"), apartment("2/1")], ["2-1~3a", "2-1"])
  expect_stems([apartment("5°A"), apartment("5/a")], ["5-A~c2b0", "5-a~2f"])
  expect_stems([feed("1:2-a"), feed("1-2:a")], ["1-2-a~3a2d", "1-2-a~2d3a"])
}

test "an ending never takes another's plain name" {
  jobs = ["2/1", "2-1", "2-1~2F", "2/1~2f~"].map(name => apartment(name))
  expect_stems(jobs, ["2-1~2f~~", "2-1", "2-1~2F", "2-1~2f~"])
}

// Letters that fold or combine into others, and pieces of endings.
const lookalikes = "%~2FfCc3sSſßeéÉ\u{301}iİı\u{307}σςⅰⅠᄀ\u{1161}가/\\:_-. "

// Many file systems ignore case, and how an accent was typed, just as the records do.
test "names that the records tell apart get files that differ in more than case" {
  letters = lookalikes.char_list().map(c => "{c}") + [""]
  names = letters.flat_map(a => letters.flat_map(b => letters.map(c => "{a}{b}{c}")))
  files = for_shutoffs(names.map(name => apartment(name)))
  var owners = Map<Text, Text>()
  for name in names {
    owner = unicode.name_key(name)
    expect owners.get_or_insert(unicode.name_key(files[name]), owner) == owner
  }
}
