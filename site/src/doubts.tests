// Doubtful records, as in "Pine marten (scat?)", followed through the whole page.
import test_tabs { role }
import ./steps { column, figures, log_visit, open_one_visit, open_site, reported_names }

with test_tabs

test "a doubt in brackets loses no species, and is listed as a question mark" {
  set_time_limit(120s)
  tab = open_site([])
  log_visit(tab, "Wood", "2026-05-01", "Fox (scat),Pine marten (scat?),Polecat (possible scat)")
  expect figures(tab)[0] == "3"
  expect reported_names(tab) == [
    "Fox (scat): One species",
    "Pine marten?: One species, not named exactly",
    "Polecat?: One species, not named exactly",
  ]

  log_visit(tab, "Wood", "2026-06-01", "Pine marten")
  expect reported_names(tab).has("Pine marten?: Not counted: covered by Pine marten")
  tab.click("Overview")
  expect figures(tab)[0] == "3"
  tab.click(role(:tab, "Visits"))
  expect column(tab, 5)
    == ["Pine marten", "Fox (scat), Pine marten (scat?), Polecat (possible scat)"]
}

test "a possible otter is a doubted one, and adds nothing to an otter" {
  set_time_limit(120s)
  tab = open_site([])
  log_visit(tab, "River", "2026-05-01", "Possible otter,Otter (probable),Otter?")
  expect figures(tab)[0] == "1"
  expect reported_names(tab) == ["Possible otter: One species, not named exactly"]
  log_visit(tab, "River", "2026-06-01", "Otter")
  expect reported_names(tab)
    == ["Possible otter: Not counted: covered by Otter", "Otter: One species"]
  tab.click(role(:tab, "Visits"))
  expect column(tab, 5) == ["Otter", "Possible otter, Otter (probable), Otter?"]
}

test "what follows sp. in the last brackets is a remark, unless they say where it was" {
  (found, count) = each(
    ("Sedge (Carex sp. vegetative),Carex nigra", "1"),
    ("Sedge (Carex sp. vegetative),Sedge (Carex sp.)", "1"),
    ("Sedge (Carex sp. 2),Carex nigra", "2"),
    ("Wren (in Carex sp. tussock),Carex nigra", "2"),
    ("Wren (Carex sp. tussock),Carex nigra", "1"),
  )
  expect figures(open_one_visit(found))[0] == count
}

test "a remark inside brackets is in the log, and not in the report" {
  tab = open_one_visit("Sedge (Carex sp. vegetative)")
  expect reported_names(tab) == ["Sedge (Carex sp.): One species, not named exactly"]
  tab.click(role(:tab, "Visits"))
  expect column(tab, 5) == ["Sedge (Carex sp. vegetative)"]
}

test "a name with a slash is vague, and is covered by just the species that it offers" {
  set_time_limit(120s)
  either = "Common/Soprano pipistrelle"
  (found, count) = each(
    ("{either},Common pipistrelle", "1"),
    ("{either},Soprano pipistrelle", "1"),
    ("{either},Common pipistrelle,Soprano pipistrelle", "2"),
    ("{either},Nathusius' pipistrelle", "2"),
    (Text("Carex nigra/acuta,Carex acuta"), "1"),
    (Text("Carex nigra/acuta,Carex flacca"), "2"),
    (Text("Stoat/Weasel,Stoat"), "1"),
  )
  expect figures(open_one_visit(found))[0] == count
}

test "a name with a slash is one species by itself, and is exact if the slash is in brackets" {
  expect reported_names(open_one_visit("Common/Soprano pipistrelle,Pipistrelle (45/55 kHz)")) == [
    "Common/Soprano pipistrelle: One species, not named exactly",
    "Pipistrelle (45/55 kHz): One species",
  ]
}
