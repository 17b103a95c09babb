// What the pictures show. The scripts in test/ read them more closely.
import server/scenarios { read_file, run_command, write_file }
import ../main { with_records }
import ../samples { cottage }

test "the building is drawn, with its names escaped" with scenarios {
  with_records("building Ash & <Elm>\n" + cottage, () => {
    expect run_command("in out/today").exit_code == 0
    expect read_file("out/today/building.svg") is some(picture)
      and picture.contains(">Ash &amp; &lt;Elm&gt;</text>")
  })
}

test "each apartment gets a highlighted copy, with its notice" with scenarios {
  with_records(cottage + "apartment ../2 Ü\npipe A ../2 Ü", () => {
    expect run_command("in out").exit_code == 0
    for (file, others) in [("A", "../2, Ü"), ("..-2", "A, Ü"), ("Ü", "A, ../2")] {
      picture = read_file("out/shutoff-{file}.svg") else panic("no picture for {file}")
      expect picture.contains(">2 other apartments lose water: {others}</text>")
      expect picture.count("'apartment chosen'") == 1 and picture.count("'apartment dry'") == 2
      expect picture.count("'valve chosen'") == 1
    }
  })
}

test "a picture marks just the valves to free, and none as one to close" with scenarios {
  with_records(cottage + "valve W X\npipe S X W A\nstuck V W X", () => {
    expect run_command("in out").exit_code == 1
    picture = read_file("out/shutoff-A.svg") else panic("no picture for A")
    expect picture.count(">FREE<") == 2 and picture.count(">stuck<") == 1
    expect not picture.contains("CLOSE") and not picture.contains("valve chosen")
    expect read_file("out/building.svg") is some(overview) and not overview.contains("FREE")
  })
}

test "an apartment has one picture, which highlights all its feeds" with scenarios {
  with_records(cottage.replace("V A", "V A:hot A:cold") + "feeds A hot cold", () => {
    expect run_command("in out").exit_code == 0
    expect read_file("out/shutoff-A.svg")?.count("'apartment chosen'") == 2
    expect read_file("out/shutoff-A-hot.svg") is none
  })
}

test "feeds are drawn, and their risers listed, as apartments with their names are" with scenarios {
  pipes = "floor 0\nsupply S\nvalve V\npipe S V A:hot B\npipe S A:cold\nfloor 2\napartment B\n"
  with_records(pipes + "floor 1\napartment A\nfeeds A hot cold", () => {
    split = run_command("in split").stdout
    write_file("in", pipes + "floor 1\napartment A:hot A:cold")
    (heading, _) = run_command("in plain").stdout.cut_text("\n\n")
    expect heading.contains("A:hot") and split.starts_with("{heading}\n\n")
    expect read_file("split/building.svg") is some(picture)
      and read_file("plain/building.svg") == picture
  })
}
