import test_tabs { BrowserTab, css, open_tab }
import ../rules/house { House, Lot }
import ../testing/pages { enter, money_field, open_with }
import ../testing/samples { cottage, date, stones }

with test_tabs

const shillings = "whole shillings from 0 to 100 million"
const days = "a whole number from 1 to 730"
const quantity = "a whole number from 1 to 100,000"

fn shows(tab: BrowserTab, text: Str) -> Bool { tab.has_text(css("body"), text) }

test "a job's days and quantities are refused with a sentence that says what's wanted" {
  set_time_limit(120s)
  (field, text, wanted) = each(
    ("Days, including curing", "0", days),
    ("Days, including curing", "731", days),
    ("Quantity 2", "1.5", quantity),
  )
  tab = open_tab("/")
  tab.click("Jobs")
  tab.click("Edit Front wing footings")
  tab.type(field, text)
  tab.click("Save")
  expect tab.has_text(css("dialog"), wanted) and tab.is_disabled("Undo")
  expect tab.is_focused(field)
}

test "a refused price says what's wanted, and stays as it was" {
  set_time_limit(120s)
  tab = open_tab("/")
  tab.click("Prices")
  enter(tab, "Price of Cement", each("-4", "12.50"))
  expect shows(tab, shillings)
  expect tab.value("Price of Cement") == "850" and tab.is_disabled("Undo")

  enter(tab, "Price of Cement", "1,200")
  tab.reload()
  tab.click("Prices")
  expect tab.value("Price of Cement") == "1200"
}

// What a field says that it takes, the limits that it accepts, and some entries that it refuses.
data Rule { says: Text, accepts: List<Text>, refuses: List<Text> }

fn number(says: Str, least: Int, most: Int) -> Rule {
  Rule {
    says,
    accepts: ["{least}", most.with_commas()],
    refuses: ["{least - 1}", "{most + 1}", "1.5", "plenty"],
  }
}

fn dates(first_in_words: Str, day_before: Str, first: Str) -> Rule {
  Rule {
    says: "a date from {first_in_words} to 31 Dec 2099",
    accepts: ["2099-12-31", first],
    refuses: [day_before, "2100-01-01"],
  }
}

// The clicks that lead to a screen, the button that saves it if it's a form, its fields for numbers
// and dates, and those for text. A detour is some presses that change the page, but not the house.
data Screen {
  clicks: List<Text>,
  save: Text? = none,
  fields: List<(Text, Rule)> = [],
  texts: List<Text> = [],
  detour: List<Text> = [],
  lots: List<Lot> = [],
}

fn screens() -> List<Screen> {
  money = number(shillings, 0, 100_000_000)
  people = number("a whole number from 0 to 30", 0, 30)
  (length, amount) = (number(days, 1, 730), number(quantity, 1, 100_000))
  count = number("a whole number from 0 to 100,000", 0, 100_000)
  oldest_lot = Lot { ..stones(5), bought: date("2000-01-01") }
  any_date = dates("1 Jan 2000", "1999-12-31", "2000-01-01")
  past = Rule {
    ..any_date,
    says: "a date from 1 Jan 2000 to 1 Jan 2027",
    accepts: ["2027-01-01", "2000-01-01"],
  }

  [
    Screen { clicks: ["Plan"] },
    Screen { clicks: ["Rooms"], fields: [("People who need a place to sleep", people)] },
    Screen {
      clicks: ["Rooms", "Edit Bedroom"],
      save: "Save",
      fields: [("People it can sleep", people)],
      texts: ["Name"],
    },
    Screen { clicks: ["Jobs"] },
    Screen {
      clicks: ["Jobs", "Edit Walls"],
      save: "Save",
      fields: [
        ("Days, including curing", length),
        ("Labour and other costs (KSh)", money),
        ("Quantity 1", amount),
        ("Quantity 2", amount),
      ],
      texts: ["Name", "Rests on"],
      detour: ["Add a material", "Take off material 3"],
    },
    Screen { clicks: ["Prices"], fields: [("Price of Cement", money), ("Price of Stone", money)] },
    Screen {
      clicks: ["Prices", "Edit Cement"],
      save: "Save",
      fields: [
        ("Price (KSh)", money),
        ("Shelf life in days", length),
        ("Days to deliver", number("a whole number from 0 to 90", 0, 90)),
      ],
      texts: ["Name", "Sold by the"],
      detour: ["Remove"],
    },
    Screen {
      clicks: ["Prices", "Edit Stone bought on 1 Jun 2026"],
      save: "Save",
      fields: [("Quantity", amount), ("Bought on", past)],
      lots: [stones(5)],
    },
    Screen {
      clicks: ["Money"],
      fields: [("In hand on 1 Jan 2027 (KSh)", money), ("Rent each month (KSh)", money)],
    },
    Screen {
      clicks: ["Money", "Edit Salary"],
      save: "Save",
      fields: [
        ("Amount (KSh)", money),
        ("Last date, if any", dates("1 Feb 2027", "2027-01-31", "2027-02-01")),
        ("First date", any_date),
      ],
      texts: ["Name"],
    },
    Screen { clicks: ["Rains"] },
    Screen {
      clicks: ["Record progress"],
      save: "Pin and replan",
      fields: [
        ("Replan from", any_date),
        (money_field, money),
        ("What's left of Stone bought on 1 Jan 2000", count),
      ],
      detour: ["Foundation"],
      lots: [oldest_lot],
    },
  ]
}

fn open_screen(screen: Screen) -> BrowserTab {
  tab = open_with(House { ..cottage(), lots: screen.lots })
  for button in screen.clicks { tab.click(button) }
  tab
}

fn submit(tab: BrowserTab, screen: Screen, field: Str, text: Str) {
  tab.type(field, text)
  if screen.save is some(button) { tab.click(button) } else { tab.press("tab") }
}

test "no field for a number or a date is left out of these tests" {
  set_time_limit(300s)
  screen = screens()[each(0..screens().size)]
  within = if screen.save is none { "main" } else { "dialog" }
  found = css("{within} input[inputmode], {within} input[type=number], {within} input[type=date]")
  expect open_screen(screen).count(found) == screen.fields.size
}

test "every field for a number or a date says what it takes, and takes just that" {
  set_time_limit(300s)
  screen = screens()[each(0..screens().size)]
  for (field, rule) in screen.fields {
    for text in rule.refuses {
      tab = open_screen(screen)
      expect not shows(tab, rule.says)
      submit(tab, screen, field, text)
      expect shows(tab, rule.says) and not shows(tab, "isn't valid") and tab.is_disabled("Undo")
      tab.close()
    }

    for text in rule.accepts {
      tab = open_screen(screen)
      submit(tab, screen, field, text)
      expect tab.count(css("dialog")) == 0 and not shows(tab, rule.says)
      tab.close()
    }
  }
}

test "a refused entry can be put right, and its sentence goes" {
  set_time_limit(120s)
  tab = open_with(cottage())
  tab.click("Jobs")
  tab.click("Edit Walls")
  enter(tab, "Quantity 2", "1.5")
  expect tab.texts(css(".field-error")) == ["Quantity 2: Give {quantity}."]
  tab.type("Quantity 2", "2")
  expect not shows(tab, quantity)
  tab.click("Save")
  expect tab.count(css("dialog")) == 0 and tab.is_visible("30,100")
}

test "labour that was mistyped isn't saved as nothing after a material is taken off" {
  set_time_limit(120s)
  tab = open_with(cottage())
  tab.click("Jobs")
  tab.click("Edit Walls")
  tab.type("Labour and other costs (KSh)", "25k")
  tab.click("Take off material 1")
  tab.click("Save")
  expect tab.is_disabled("Undo") and tab.has_text(css("dialog"), shillings)
}

test "no refused entry is saved as something else after a detour in its form" {
  set_time_limit(300s)
  with_detours = screens().filter(screen => not screen.detour.is_empty())
  screen = with_detours[each(0..with_detours.size)]
  (field, rule) = screen.fields[each(0..screen.fields.size)]
  tab = open_screen(screen)
  tab.type(field, rule.refuses[0])
  for button in screen.detour { tab.click(button) }
  if screen.save is some(button) and tab.is_visible(button) { tab.click(button) }
  expect tab.is_disabled("Undo")
}

test "a form that closes at Save has saved what was typed in each of its fields" {
  set_time_limit(300s)
  forms = screens().filter(screen => screen.save is not none)
  screen = forms[each(0..forms.size)]
  fields = screen.fields.map(it => it.0) + screen.texts
  field = fields[each(0..fields.size)]
  tab = open_screen(screen)
  expect tab.count(css("dialog input:not([type=checkbox], [type=hidden])")) == fields.size

  before = tab.stored(:local, "house") else ""
  is_date = tab.attribute(field, "type") == "date"
  text = if not is_date { "29" } else if field == "Bought on" { "2026-12-29" } else { "2027-12-29" }
  expect not before.contains(text)
  submit(tab, screen, field, text)
  after = tab.stored(:local, "house") else ""
  expect if tab.count(css("dialog")) == 0 {
    after.contains(text)
  } else {
    after == before and tab.has_text(css(".field-error"), field)
  }
}
