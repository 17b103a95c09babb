import ./records

const house = """
  floor -1 Cellar
    supply Street
    valve Main
    junction J
  floor 2
    valve V W
    apartment A B
  pipe Street Main J V A
  pipe J W B

  """

fn notice_for_a(text: Str) -> Text {
  building = records.parse(text)
  job = jobs.for_apartments(building)[0]
  write(building, job, shutoff.plan(building, job)).text()
}

test "a notice says where each valve is, and who else loses water" {
  expect notice_for_a(house + "stuck V") == """
    Shutoff for apartment A (Floor 2)
      Close 1 valve: Main (Cellar)
      1 other apartment loses water: B

    """
  expect notice_for_a(house + "apartment C\npipe B C A") == """
    Shutoff for apartment A (Floor 2)
      Close 2 valves: V (Floor 2), W (Floor 2)
      2 other apartments lose water: B, C

    """
}

test "with no shutoff, it names the supply and just the stuck valves on the way" {
  expect notice_for_a(house + "stuck Main V W") == """
    NO SHUTOFF for apartment A (Floor 2)
      Water gets in from Street (Cellar) without passing a working valve.
      Stuck on the way: V (Floor 2), Main (Cellar)
      To get a shutoff, free 1 valve: V (Floor 2)

    """
  expect notice_for_a(house + "supply Tank\njunction K L M\npipe Tank K L M A") == """
    NO SHUTOFF for apartment A (Floor 2)
      Water gets in from Tank (Floor 2) without passing a working valve.
      Freeing valves won't do. Water gets in past no valve at all from: Tank (Floor 2)

    """
}

test "an apartment with no recorded supply isn't called safe" {
  expect notice_for_a(house.replace("J V A", "J\npipe V A")) == """
    NO SHUTOFF for apartment A (Floor 2)
      The records show no pipe from a supply to it. Don't assume that it's dry.

    """
}

// Without the marks, a viewer puts the 6 next to the 1, and so lists an apartment 16.
test "a name that's written from right to left doesn't run into the others" {
  expect notice_for_a(house + "apartment 1א 4ב 6\npipe A 1א 4ב 6").lines()[2]
    == "  3 other apartments lose water: \u{2068}1א\u{2069}, \u{2068}4ב\u{2069}, 6"
}

test "those that lose some water are in the order of the apartments, and of their feeds" {
  text = house + """
    apartment 3 1
    feeds 1 kitchen bath
    feeds 3 kitchen bath garden hot
    valve X
    pipe A 1:kitchen 3:hot 3:kitchen
    pipe J 1:bath 3:bath
    pipe X 3:garden
    """
  expect notice_for_a(text) == """
    Shutoff for apartment A (Floor 2)
      Close 1 valve: V (Floor 2)
      2 other apartments lose some water: 3 (kitchen, hot), 1 (kitchen)

    """
}
