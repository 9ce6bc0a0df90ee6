import ./helpers/shorthand { reconciled, show_minute, show_span }

// Each person's stretches, and then their flags.
fn cards(roster: [Str], punches: [Str], corrections: [Str] = []) -> List<Text> {
  reconciled(roster, punches, corrections).week.people.map(person => {
    card = person.account.card
    words = card.stretches.map(stretch => show_span(stretch))
      + card.unpaired.map(punch => "{show_minute(punch.time)}?")
    "{person.badge} {words.join(" ")}"
  })
}

const ward: [Str] = ["ann ward 7-19", "ann ward 31-43", "bob ward 19-31", "bob ward 43-55"]
const ann_on_nights = "ann 19 31 43 55"
const bob_on_days = "bob 7 19 31 43"
const traded: List<Text> = ["ann 19-31 43-55", "bob 7-19 31-43"]

test "double taps stay double taps in the other reading" {
  expect cards(ward, ["ann 19 19:01 31 43 55 55:02", "bob 7 7 19 31 43"]) == traded
}

test "one swap is enough for a trade between two people who both have flags" {
  expect cards(ward, ["ann 19 31 43 48", bob_on_days]) == ["ann 19-31 43-48", "bob 7-19 31-43"]
}

test "no-swap only ends a trade once none of its swaps is left" {
  punches: [Str] = [ann_on_nights, bob_on_days]
  expect cards(ward, punches, ["ann no-swap 7"]) == traded
  expect cards(ward, punches, ["ann no-swap 7", "ann no-swap 31"])
    == ["ann 31-43 19? 55?", "bob 19-31 7? 43?"]
}

test "took settles a trade that has a forgotten punch, and an out then completes it" {
  punches: [Str] = ["ann 19 31 43", bob_on_days]
  took: [Str] = ["ann took 19 bob", "ann took 43 bob", "bob took 7 ann", "bob took 31 ann"]
  expect cards(ward, punches, took) == ["ann 19-31 43?", "bob 7-19 31-43"]
  expect cards(ward, punches, took + ["ann out 55"]) == traded
}

test "an out on the first punch settles an export that's cut while shifts overlap" {
  roster: [Str] = ["ann ward 8-16", "ann ward 32-40", "bob ward 14-22", "bob ward 38-46"]
    + ["ann ward 56-64", "bob ward 62-70"]
  punches: [Str] = ["ann 16 32 40 56", "bob 22 38 46 62"]
  expect cards(roster, punches) == ["ann 16-32 40-56", "bob 22-38 46-62"]
  expect cards(roster, punches, ["ann out 16", "bob out 22"])
    == ["ann 32-40 16? 56?", "bob 38-46 22? 62?"]
}

test "punches are paired by the shifts that a person took" {
  expect cards(ward, [ann_on_nights], ["ann took 19 bob", "ann took 43 bob", "bob took 31 ann"])
    == ["ann 19-31 43-55", "bob "]
}

test "a trade isn't read together if one of its own punches was forgotten" {
  ann = each("ann 31 43 55", "ann 19 43 55", "ann 19 31 55", "ann 19 31 43")
  expect cards(ward, [ann, bob_on_days]) == [cards(ward, [ann])[0], "bob 19-31 7? 43?"]
}

test "one swap with a partner who has no flags doesn't bear out the other reading" {
  roster: [Str] = ["ann ward 7-19", "ann ward 31-43", "bob ward 19-31"]
  expect cards(roster, [ann_on_nights, "bob 7 19"]) == ["ann 31-43 19? 55?", "bob 7-19"]
}

test "the other reading has no stretch that's too long to believe" {
  expect cards(ward, ["ann 19 31 43 61", bob_on_days]) == ["ann 19-31 43-61", "bob 7-19 31-43"]
  expect cards(ward, ["ann 19 31 43 61:01", bob_on_days])
    == ["ann 31-43 19? 61:01?", "bob 19-31 7? 43?"]
}

test "of two possible partners the usual one is preferred, and the other keeps their flags" {
  punches: [Str] = [ann_on_nights, bob_on_days, "al 7 19 31 43"]
  expect cards(ward + ["al desk 19-31", "al desk 43-55"], punches)
    == ["al 19-31 7? 43?", "ann 19-31 43-55", "bob 7-19 31-43"]
}

test "two people keep their flags if likelier partners with no flags leave no swap between them" {
  roster: [Str] = [
    "ann ward 7-19",
    "ann ward 31-43",
    "bob desk 19-31",
    "bob desk 43-55",
    "cy ward 19-31",
    "di ward 43-55",
  ]
  expect cards(roster, [ann_on_nights, bob_on_days, "cy 7 19", "di 31 43"])
    == ["ann 31-43 19? 55?", "bob 19-31 7? 43?", "cy 7-19", "di 31-43"]
}

test "a swap that two people have anyway doesn't turn their forgotten punches into work" {
  roster: [Str] = [
    "ann ward 14-22",
    "ann ward 30-38",
    "bob ward 14-22",
    "bob ward 30-38",
    "ann ward 102-110",
    "bob ward 110-118",
  ]
  expect cards(roster, ["ann 22 30 110 118", "bob 22 30 102 110"])
    == ["ann 110-118 22? 30?", "bob 102-110 22? 30?"]
}

test "two forgotten punches on other days stay flagged beside a trade" {
  roster = ward + ["ann ward 110-118", "ann ward 126-134"]
  expect cards(roster, ["{ann_on_nights} 118 126", bob_on_days])
    == ["ann 19-31 43-55 118? 126?", "bob 7-19 31-43"]
}

test "a punch forgotten on one's own shift doesn't prevent a trade, even beside a missed shift" {
  roster = ward + ["ann ward 55-67", "bob ward 67-79"]
  expect cards(roster, ["ann 19 43 55 67 79", "bob 31 43 55 67"])
    == ["ann 43-55 67-79 19?", "bob 31-43 55-67"]
}

test "forgotten punches aren't a trade if that would pay a break in place of one's own shift" {
  roster: [Str] = ["ann ward 30-38", "ann ward 54-62", "bob desk 22-30", "bob desk 46-54"]
  expect cards(roster, ["ann 38 54 58 58:30", "bob 30 46"])
    == ["ann 54-58 38? 58:30?", "bob 30? 46?"]
}

test "an export that's cut in mid-shift at both ends isn't a trade" {
  expect cards(ward + ["ann ward 55-67"], ["ann 19 31 43 55", "bob 19 31 43 55"])
    == ["ann 31-43 19? 55?", "bob 19-31 43-55"]
}

test "the two taps between back-to-back shifts aren't a stretch in the other reading" {
  roster: [Str] = [
    "ann ward 7-19", "ann ward 31-37", "ann desk 37-43", "bob ward 19-31", "bob ward 43-55",
  ]
  ann = "ann 19 31 37 {each("37", "37:01")} 43 55"
  expect cards(roster, [ann, bob_on_days]) == [cards(roster, [ann])[0], "bob 19-31 7? 43?"]
}

test "a flag is paired with the one before if that makes a swap, and else with the one after" {
  roster: [Str] = [
    "ann ward 7-19",
    "ann ward 31-43",
    "ann ward 55-67",
    "ann ward 79-91",
    "bob desk 43-55",
    "bob desk 67-79",
  ]
  (ann, bob) = ("ann 19 31 43 50 55 67 79", "bob 31 43 55 67")
  expect cards(roster, [ann])[0] == "ann 31-43 55-67 19? 50? 79?"
  expect cards(roster, [ann, bob]) == ["ann 19-31 43-50 55-67 79?", "bob 31-43 55-67"]

  // Cy is a likelier partner for the earlier swap, and has no flags.
  expect cards(roster + ["cy ward 43-55"], [ann, bob, "cy 31 43"])
    == ["ann 31-43 50-55 67-79 19?", "bob 31-43 55-67", "cy 31-43"]
}

const broken_nights: [Str] =
  ["bob ward 19-25", "bob ward 25:30-31", "bob ward 43-49"] + ["bob ward 49:30-55"]

test "across a rostered break, two swaps with a partner who has no flags are enough" {
  roster = broken_nights + ["ann ward 9-17", "ann ward 33-41"]
  (ann, bob) = ("ann 19 25 25:30 31 43 49 49:30 55", "bob 9:03 16:57 33:03 40:57")
  expect cards(roster, [ann])[0].contains("?")
  expect cards(roster, [bob])[1] == "bob 9:03-16:57 33:03-40:57"
  expect cards(roster, [ann, bob])
    == ["ann 19-25 25:30-31 43-49 49:30-55", "bob 9:03-16:57 33:03-40:57"]
}

test "one swap across a rostered break doesn't pay the night between two forgotten exits" {
  roster: [Str] = ["ann ward 14-22", "ann ward 30-38", "bob ward 22-26", "bob ward 26:30-30"]
  expect cards(roster, ["ann 14 30", "bob 30:05 38"]) == ["ann 14? 30?", "bob 30:05-38"]
}

test "a rostered break is a gap of up to two hours, and without one both people need flags" {
  (night, is_break) = each(("25", false), ("25:01", true), ("27", true), ("27:01", false))
  roster: [Str] = ["ann ward 9-17", "ann ward 33-41", "bob ward 19-25", "bob ward 43-49"]
  later = shorthand.show_minute(shorthand.minute(night) + 1440)
  rest: [Text] = ["bob ward {night}-31", "bob ward {later}-55"]
  read =
    cards(roster + rest.map(line => line[..]), ["ann 19 31 43 55", "bob 9:03 16:57 33:03 40:57"])
  expect read[0] == if is_break { "ann 19-31 43-55" } else { "ann 31-43 19? 55?" }
}
