import test_tabs { css }
import server/scenarios { TestClient, anonymous }
import ./copies
import ./main { play }
import ./requests
import ./scenes/accounts { invited, signed_in }
import ./scenes/plant {
  add_mold, add_trial, add_triangle, busy_plant, edit_mold, open_plant, withdraw_trial,
}

test "an engineer adds a mold, but not a second with its name" with scenarios, test_tabs {
  play(() => {
    tab = invited("eva", :engineer).0.open_tab("/molds")
    for name in ["M-14", "m-14"] {
      tab.visit("/molds")
      tab.click("Add a mold")
      tab.type("Name or number", name)
      tab.click("Add mold")
    }

    expect tab.is_visible("Another mold has that name.")
    tab.click("Cancel")
    expect tab.texts(css(".mold-card h3")) == ["M-14"]
  })
}

test "only an engineer adds a mold, and a visitor sees none" with scenarios, test_tabs {
  play(() => {
    _ = add_mold(signed_in("admin"))
    (person, _) = invited("pat", each(:technician, :shift_lead))
    expect not person.open_tab("/molds").is_visible("Add a mold")
    expect add_mold(person, "M-2") fails e
      and e.message == "Only an engineer can add or edit a mold."
    expect anonymous().send(Server.molds.list()) fails e and e.kind is :signed_out
  })
}

test "an edit keeps a mold's trials, and doesn't undo someone else's" with scenarios, test_tabs {
  play(() => {
    (admin, (eva, _)) = (signed_in("admin"), invited("eva", :engineer))
    id = add_triangle(admin)
    (first, second) = (admin.open_tab("/molds/{id}"), eva.open_tab("/molds/{id}"))
    for (tab, part) in [(first, "Lid"), (second, "Cup")] {
      tab.click("Edit")
      tab.type("Part", part)
    }

    first.click("Save")
    second.click("Save")
    expect second.has_text(css("dialog"), "This changed to “Lid”")
    expect first.is_visible("Lid · PP") and admin.send(Server.molds.one(id)).trials.size == 3
  })
}

test "molds are listed by name with their counts, and can be searched" with scenarios, test_tabs {
  play(() => {
    plant = busy_plant()
    _ = add_mold(plant.eva, "A-9")
    tab = plant.tom.open_tab("/molds")
    expect tab.texts(css(".mold-card h3")) == ["A-9", "M-1", "M-2"]
    expect tab.texts(css(".facts span"))
      == ["0 good trials", "3 good trials", "4 open", "0 good trials", "1 open"]
    tab.type("Find a mold", "m-2")
    expect tab.texts(css(".mold-card h3")) == ["M-2"]
  })
}

test "molds are found by their resin, and a search that finds none says so"
    with scenarios, test_tabs {
  play(() => {
    plant = open_plant()
    _ = add_mold(plant.eva, "M-2")
    tab = plant.tom.open_tab("/molds")
    tab.type("Find a mold", "pp")
    expect tab.texts(css(".mold-card h3")) == ["M-1", "M-2"]
    expect tab.texts(css(".mold-card:has(.no-outline) :is(.no-outline, h3)"))
      == ["No good trial yet", "M-2"]
    tab.type("Find a mold", "ABS")
    expect tab.is_visible("No mold matches that.") and tab.count(css(".mold-card")) == 0
  })
}

test "the address of a mold or a request that isn't there leads back to the board"
    with scenarios, test_tabs {
  play(() => {
    (address, message) =
      each(("/molds/9", "There's no such mold."), ("/requests/9", "There's no such request."))
    tab = open_plant().tom.open_tab(address)
    expect tab.is_visible(message)
    tab.click("Go to the board")
    expect tab.address() == "/"
  })
}

test "a mold lists its open requests apart from those that may be run" with scenarios, test_tabs {
  set_time_limit(2m)
  play(() => {
    tab = busy_plant().tom.open_tab("/molds/1")
    expect tab.texts(css("[aria-label=Open] small"))
      == ["R1 · tom", "R2 · tom", "R3 · tom", "R4 · lee"]
    expect tab.texts(css("[aria-label='Newest approved'] a")) == ["222 °C, 62 MPa"]
    tab.click("All for this mold")
    expect tab.texts(css(".row-link")) == ["R6", "R5", "R4", "R3", "R2", "R1"]
  })
}

test "only an engineer edits a mold, and can't give it another's name" with scenarios {
  play(() => {
    (admin, (lead, _)) = (signed_in("admin"), invited("lee", :shift_lead))
    (id, _) = (add_mold(admin, "M-1"), add_mold(admin, "M-2"))
    saved = admin.send(Server.molds.one(id)).details
    renaming = Server.molds.update(id, Edit.of(saved, Details { ..saved, name: "m-2" }))
    expect lead.send(renaming) fails e and e.kind is :forbidden
    expect admin.send(renaming) fails e and e.message == "Another mold has that name."
  })
}

test "a second space doesn't make a new name" with scenarios {
  play(() => {
    admin = signed_in("admin")
    _ = add_mold(admin, "Cap 28")
    expect add_mold(admin, "Cap  28") fails e and e.message == "Another mold has that name."
  })
}

// What's said when mold 1 is copied, a mold is added, and mold 2 is renamed, each with this name.
fn refusals_of(engineer: TestClient, name: Str) -> List<Text> {
  var said = List<Text>()
  details = Details { name, part: "Cap", resin: "PP" }
  _ = engineer.send(Server.copies.add(1, details)) catch e { said.push(e.message) }
  _ = engineer.send(Server.molds.add(details)) catch e { said.push(e.message) }
  edit_mold(engineer, 2, name: name) catch e { said.push(e.message) }
  said
}

fn thrice(message: Text) -> List<Text> { List.filled(3, message) }

test "a blank Braille cell or another kind of hyphen doesn't make a new name" with scenarios {
  play(() => {
    admin = signed_in("admin")
    _ = (add_triangle(admin), add_mold(admin, "M-2"))
    for name in ["M-1\u{2800}", "M\u{2011}1", "M\u{2013}1", "M\u{2212}1"] {
      expect refusals_of(admin, name) == thrice("Another mold has that name.")
    }

    expect refusals_of(admin, "\u{2800}") == thrice("Enter a name that can be seen.")
    _ = (add_mold(admin, "M1"), add_mold(admin, "M-1B"))
    edit_mold(admin, 1, name: "M\u{2011}1")
    expect admin.send(Server.molds.list()).map(card => card.details.name)
      == ["M\u{2011}1", "M-2", "M1", "M-1B"]
  })
}

// Ways to type a space and a hyphen, and things that a screen doesn't draw.
const spaces: List<Text> = [
  " ",
  "  ",
  "\t",
  "\n",
  "\u{a0}",
  " \u{a0}",
  "\u{202f}",
  "\u{2800}",
  "\u{2800} ",
]

const hyphens: List<Text> = [
  "-",
  "\u{2010}",
  "\u{2011}",
  "\u{2012}",
  "\u{2013}",
  "\u{2014}",
  "\u{2015}",
  "\u{2212}",
]

const unseen: List<Text> = ["", "", "\u{ad}", "\u{200b}", "\u{200e}", "\u{2060}", "\u{feff}"]

// Writes a name in another way that reads the same, as `picks` say.
fn disguised(name: Str, picks: [u8; 8]) -> Text {
  var written = ""
  for i, letter in "{name} ".bytes {
    (pick, plain) = (Int(picks[i % 8]), "{Char(letter)}")
    written.add(unseen[pick % unseen.size])
    if plain == " " {
      written.add(spaces[pick / 8 % spaces.size])
    } else if plain == "-" {
      written.add(hyphens[pick / 8 % hyphens.size])
    } else {
      written.add(if pick < 128 { plain } else { plain.upper_ascii() })
    }
  }

  written
}

test "no mold is added, copied or renamed to look like another, but one that looks different can be" (
  picks: [u8; 8],
  other_picks: [u8; 8],
) with scenarios {
  play(() => {
    (admin, twin) = (signed_in("admin"), disguised("cap 2-8", picks))
    _ = (add_mold(admin, "cap 2-8"), add_mold(admin, disguised("cap2-8", picks)))
    _ = (add_mold(admin, disguised("cap 2 8", picks)), add_mold(admin, disguised("cap 28", picks)))
    expect refusals_of(admin, twin) == thrice("Another mold has that name.")
    edit_mold(admin, 1, name: twin)
    for name in ["cap 2-8", disguised("cap 2-8", other_picks)] {
      expect refusals_of(admin, name) == thrice("Another mold has that name.")
    }
  })
}

test "no mold is given a name with nothing visible, but one letter is enough" (picks: [u8; 4])
    with scenarios {
  play(() => {
    admin = signed_in("admin")
    _ = (add_mold(admin, "M-1"), add_mold(admin, "M-2"))
    blanks = spaces + unseen + ["\u{3164}", "\u{fe0f}", "\u{1}", "\u{7f}"]
    name = picks.map(pick => copy blanks[Int(pick) % blanks.size]).join("")

    // Its type refuses a name that's only whitespace, as limits.tests shows.
    if not name.is_blank() {
      expect refusals_of(admin, name) == thrice("Enter a name that can be seen.")
    }

    expect add_mold(admin, "{name}x") == 3
  })
}

test "a name with no spaces stays in its card" with scenarios, test_tabs {
  set_time_limit(2m)
  play(() => {
    admin = signed_in("admin")
    _ = add_mold(admin, "HOUSING_LEFT_REV_C_4CAVITY_2026")
    expect not admin.open_tab("/molds").overflows_horizontally(css(".mold-card"))
  })
}

// ## The resin

test "trials of one resin aren't handed to another" with scenarios {
  play(() => {
    admin = signed_in("admin")
    id = add_triangle(admin)
    expect edit_mold(admin, id, name: "M-9", resin: "PC") fails e and e.message == resin_is_fixed
    expect admin.send(Server.molds.one(id)).details
      == Details { name: "M-1", part: "Cap", resin: "PP" }
  })
}

test "withdrawn trials still fix the resin, but not the name or the part" with scenarios {
  play(() => {
    plant = open_plant()
    for number in 1..=3 { _ = withdraw_trial(plant, number) }
    expect edit_mold(plant.eva, 1, resin: each("PC", "pp", "")) fails e
      and e.message == resin_is_fixed

    edit_mold(plant.eva, 1, name: "M-9", part: "Lid")
    expect plant.eva.send(Server.molds.one(1)).details
      == Details { name: "M-9", part: "Lid", resin: "PP" }
  })
}

test "a resin can be changed until the mold's first request, even a canceled one" with scenarios {
  play(() => {
    plant = open_plant()
    untried = plant.at(add_mold(plant.eva, "M-2"))
    _ = plant.ask(Setting(220, 80))
    edit_mold(plant.eva, 2, resin: "PC")
    expect plant.eva.send(Server.molds.one(2)).details.resin == "PC"
    plant.tom.send(Server.requests.cancel(untried.ask(Setting(220, 80))))
    expect edit_mold(plant.eva, 2, resin: "PP") fails e and e.message == resin_is_fixed
  })
}

test "a resin that was left blank can be filled in, once" with scenarios {
  play(() => {
    admin = signed_in("admin")
    id = admin.send(Server.molds.add(Details { name: "M-1", part: "", resin: each("", " ") }))
    add_trial(admin, id, Setting(200, 60))
    edit_mold(admin, id, resin: "PP")
    expect edit_mold(admin, id, resin: each("PC", "")) fails e and e.message == resin_is_fixed
  })
}

test "a form from before the first trial can't change the resin" with scenarios, test_tabs {
  play(() => {
    admin = signed_in("admin")
    id = add_mold(admin)
    tab = admin.open_tab("/molds/{id}")
    tab.click("Edit")
    tab.type("Name or number", "M-9")
    tab.type("Resin", "PC")
    add_trial(admin, id, Setting(200, 60))
    tab.click("Save")
    expect tab.has_text(css("dialog"), "its resin can't change. Add a new mold for another resin.")
    expect admin.send(Server.molds.one(id)).details.name == "M-1"

    tab.type("Resin", "PP")
    tab.click("Save")
    expect tab.texts(css("hgroup > *")) == ["M-9", "Cap · PP"]
  })
}
