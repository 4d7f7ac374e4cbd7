// Names that a person reads as the same are the same, wherever they're compared.
import random
import unicode
import ./fixtures {
  expense, grant, random_booked, random_expenses, random_grants, respelled, share,
}
import ../allocate
import ../audit
import ../funding { Amount, Expense, Grant, Money }
import ../report
import ../sheets

// Each of these counts as different from all the others.
const names: List<Text> = [
  "e1", "e 1", "e-1", "e10", "e 1 0", "cafe", "café", "café 1", "фонд", "基金",
  "kids", "kid's", "kids'", "kid`s", "kid´s", "kidʼs",
]

test "an id or a name is a repeat exactly when it reads the same as another" (seed: u64) {
  var rng = random.new(seed)
  for one in names {
    for other in names {
      pair = [respelled(edit rng, one), respelled(edit rng, other)]
      expenses = pair.map(id => expense(id, 1, "rent", 1))
      grants = pair.map(name => grant(name, 1, (1, 1), []))
      expect (audit.check([], expenses, []) is none) == (one == other)
      expect (audit.check(grants, [], []) is none) == (one == other)
      if one == other {
        expect allocate.plan([], expenses) fails :repeated_expense(_)
        expect allocate.plan(grants, []) fails :repeated_grant(_)
      }
    }
  }
}

fn cell(edit rng: random.Rng, name: Str) -> Text { "\"{respelled(edit rng, name)}\"" }

// Each of the 16 grants has 100, and may pay 1 in each of the 16 categories.
test "the files' grants and categories are matched however each row spells them" (seed: u64) {
  var rng = random.new(seed)
  var grants = "grant,total,start,end,category,cap\n", expenses = "id,date,category,amount\n"
  for at, category in names {
    expenses.add("{at},2027-01-01,{cell(edit rng, category)},21\n")
    for name in names {
      grants.add("{cell(edit rng, name)},100,2027-01-01,2027-01-01,{cell(edit rng, category)},1\n")
    }
  }

  plan = allocate.plan(sheets.read_grants(grants), sheets.read_expenses(expenses))
  expect plan.returned == [84; 16] and plan.uncovered == [5; 16]
}

test "a no-break space doesn't make one grant into two, or one category into two" {
  rows = """
    Youth Trust,100,2027-01-01,2027-01-31,Rent,100
    Youth\u{a0}Trust,100,2027-01-01,2027-01-31,Art\u{a0}supplies,100
    """
  expect sheets.read_grants("grant,total,start,end,category,cap\n{rows}")
    == [grant("Youth Trust", 100, (1, 31), [("rent", 100), ("art supplies", 100)])]
}

test "a grant from a file pays for a caller's expense whose category is spelled as in the file" {
  grants = sheets.read_grants(
    "grant,total,start,end,category,cap\nArts,900,2027-01-01,2027-12-31,Rent,900\n"
  )

  expect allocate.plan(grants, [expense("E-1", 1, "Rent", 650)]).returned == [250]
}

// Each of the 16 grants has a category of its own, and so has one expense to pay for.
test "a caller's categories are matched however each grant and expense spells them" (seed: u64) {
  var rng = random.new(seed)
  grants = names.map(name => grant(name, 3, (1, 1), [(respelled(edit rng, name), 2)]))
  expenses = names.map(name => expense(name, 1, respelled(edit rng, name), 5))
  shares = List.filled_by(16, at => share(at, at, 2))
  expected = audit.Plan { shares, uncovered: List.filled(16, 3), returned: List.filled(16, 1) }
  expect allocate.plan(grants, expenses) == expected
  expect audit.check(grants, expenses, shares) == expected
}

fn payer(rows: [Str]) -> Text {
  grants = sheets.read_grants("grant,total,start,end,category,cap\n{rows.join("\n")}")
  shares = allocate.plan(grants, [expense("E-1", 1, "rent", 100)]).shares
  grants[shares[0].grant].name.lower_ascii()
}

test "a tie goes to the same grant, whichever spelling of its name is on its first row" {
  rent = "Arts,100,2027-01-01,2027-12-31,rent,100"
  food = "arts,100,2027-01-01,2027-12-31,food,100"
  bank = "Bank,100,2027-01-01,2027-12-31,rent,100"
  expect payer([rent, food, bank]) == "arts"
  expect payer([food, rent, bank]) == "arts"
}

test "a curly apostrophe sorts as a straight one in a grant's name, but not in an id" {
  grants = ["Oa", "O{each("'", "‘", "’")}b"].map(name => grant(name, 1, (1, 1), [("rent", 1)]))
  expect allocate.plan(grants, [expense("E-1", 1, "rent", 1)]).returned == [1, 0]

  expenses = ["O’b", "Oa"].map(id => expense(id, 1, "rent", 1))
  expect allocate.plan(grants[..1], expenses).uncovered == [1, 0]
}

// Plans from a grants file whose rows are shuffled and respelled. Returns each share's expense, its
// grant's total and its amount.
fn shares_from_file(
  edit rng: random.Rng,
  grants: [Grant],
  expenses: [Expense],
) -> List<(Size, Amount, Amount)> {
  var rows = List<Text>()
  for one in grants {
    for category, cap in one.caps {
      terms = "{one.total},{one.start},{one.end}"
      rows.push("{cell(edit rng, one.name)},{terms},{cell(edit rng, category.name)},{cap}")
    }
  }

  rng.shuffle(edit rows)
  listed = sheets.read_grants("grant,total,start,end,category,cap\n{rows.join("\n")}")
  shares = allocate.plan(listed, expenses).shares
  shares.map(share => (share.expense, listed[share.grant].total, share.amount)).sorted()
}

// With just three days, grants often end together. Each has a total of its own, to be known by.
test "the order and the spelling of a file's rows have no effect on who pays" (seed: u64) {
  var rng = random.new(seed)
  var grants = random_grants(edit rng, 10, 3, 100)
  for at, edit one in grants { one.total = Money.units(50 + at) }

  expenses = random_expenses(edit rng, 20, 3, 40)
  shares = shares_from_file(edit rng, grants, expenses)
  expect shares_from_file(edit rng, grants, expenses) == shares
}

test "a booked row finds its expense and its grant however it spells them" (seed: u64) {
  var rng = random.new(seed)
  grants = names.map(name => grant(respelled(edit rng, name), 1, (1, 1), [("rent", 1)]))
  expenses = names.map(name => expense(respelled(edit rng, name), 1, "rent", 1))
  var text = "id,grant,amount\n"
  for at, name in names {
    text.add("{cell(edit rng, name)},{cell(edit rng, names[15 - at])},1\n")
  }

  expect sheets.read_booked(text, grants, expenses)
    == List.filled_by(16, at => share(at, 15 - at, 1))
}

fn expect_csv_reads_back(grants: [Grant], expenses: [Expense], close: allocate.Close) {
  booked = sheets.read_booked(report.render_csv(grants, expenses, close), grants, expenses)
  again = allocate.plan_around(grants, expenses, booked)
  expect booked == close.plan.shares and again.plan == close.plan and again.cost == close.cost
  expect again.new.all(amount => amount == 0)
}

test "a plan's CSV, given back as booked, gives the same shares with nothing new" (seed: u64) {
  var rng = random.new(seed)
  most_cents = each(4, 300_000, allocate.max_sum.units / 40)
  var grants = random_grants(edit rng, rng.below(8), 3, 3 * most_cents)
  var expenses = random_expenses(edit rng, rng.below(20), 3, most_cents)
  for edit one in grants { one.name = respelled(edit rng, "{one.name}, café") }
  for edit one in expenses { one.id = respelled(edit rng, "\"{one.id}\"") }

  booked = random_booked(edit rng, grants, expenses)
  expect_csv_reads_back(grants, expenses, allocate.plan_around(grants, expenses, booked))
}

test "a plan's CSV reads back whatever a caller's id, name and category are" (
  id: Text,
  name: Text,
  category: Text,
) {
  grants = [grant(each(name, ""), 9, (1, 1), [(category, 9)])]
  expenses = [expense(each(id, " "), 1, category, 5)]
  expect_csv_reads_back(grants, expenses, allocate.plan_around(grants, expenses, []))
}

// Each is written as it should be shown. The two of a pair count as one category.
const twins: List<(Text, Text)> = [
  ("maßnahmen", "massnahmen"),
  ("μισθός β", "μισθόσ β"),
  ("kids’ books", "kids' books"),
  ("‘ohana", "'ohana"),
  ("ofﬁce", "office"),
  ("5 µm", "5 μm"),
]

// Adds just what's never shown: a capital, extra spaces and invisible characters.
fn untidy_cell(edit rng: random.Rng, shown: Str) -> Text {
  capital = shown.first_bytes(1).upper_ascii()
  rest = shown[capital.size..].replace(" ", " {respelled(edit rng, "")}")
  "\"{respelled(edit rng, "")}{capital}\u{ad}{rest}{respelled(edit rng, "")}\""
}

test "the report, the CSV and each message show a category as its own row spells it" (seed: u64) {
  var rng = random.new(seed)
  pair = twins[each(0..twins.size)]
  (one, other) = each(pair, (pair.1, pair.0))
  (first, second) = (untidy_cell(edit rng, one), untidy_cell(edit rng, other))
  grants_text = "grant,total,start,end,category,cap\nA,9,2027-01-01,2027-01-01,{first},3\n"
  grants = sheets.read_grants(grants_text)
  expenses =
    sheets.read_expenses("id,date,category,amount\n1,2027-01-01,{first},2\n2,2027-01-01,{second},2")

  close = allocate.plan_around(grants, expenses, [])
  expect report.render_csv(grants, expenses, close).lines()[1..]
    == ["1,2027-01-01,{one},A,2.00,2.00", "2,2027-01-01,{other},A,1.00,1.00"]
  expect_csv_reads_back(grants, expenses, close)

  // The second expense is among the shares, and also among the uncovered costs.
  rows = report.render(grants, expenses, close.plan).lines()
  expect rows
      .filter(row => row.contains(" 2.00 "))
      .map(row => row.split_text("  ").filter(cell => not cell.is_empty())[2])
    == [one, other, other]

  expect sheets.read_grants("{grants_text}A,,,,{second},1") fails sheets.SheetError { message, .. }
    and message == "\"A\" already has a cap on {other}"

  expect sheets.read_booked(
    "id,grant,amount,category\n2,A,1,ΜΙΣΘΌΣ",
    grants,
    expenses,
  ) fails sheets.SheetError { message: mismatch, .. }
    and mismatch.ends_with("the category is \"μισθός\", but the expense's is \"{other}\"")
}

// Changing case can depend on the letters around a character, and on its accents.
test "a plan's CSV reads back with any character that has a case in its category" {
  var text = "id,date,category,amount\n"
  for code in u32(0x80)..0x2_0000 {
    letter = Char.of(code) else continue
    if not unicode.is_upper(letter) and unicode.fold_full("{letter}") == "{letter}" { continue }
    text.add("{code},2027-01-01,{letter}\u{301}a{letter} {letter}\u{345}\u{323} a{letter}’,1\n")
  }

  // A caller may build an expense with no spelling.
  keeps_spelling = each(true, false)
  expenses = sheets.read_expenses(text)
    .map(cost => Expense { ..cost, spelling: if keeps_spelling { cost.spelling } else { none } })

  caps = Map.of(expenses, cost => (cost.category, Amount(Money.units(9_00))))
  grants = [Grant { ..grant("A", 9_000, (1, 1), []), caps }]
  close = allocate.plan_around(grants, expenses, [])
  expect close.plan.shares.size == expenses.size > 1_000
  expect_csv_reads_back(grants, expenses, close)
}
