// Names that a person reads as the same are the same, wherever they're compared.
import random
import ./fixtures { expense, grant, random_expenses, random_grants, respelled, share }
import ./round_trip { expect_csv_reads_back }
import ../allocate
import ../audit
import ../funding { Amount, Expense, Grant, Money }
import ../report
import ../sheets

// Each of these counts as different from all the others.
const names: List<Text> = [
  "e1", "e 1", "e-1", "e10", "e 1 0", "cafe", "café", "café 1", "фонд", "基金",
  "kids", "kid's", "kids'", "kid`s", "kid´s", "kidʼs",
]

fn cell(edit rng: random.Rng, name: Str) -> Text { "\"{respelled(edit rng, name)}\"" }

// ## Which names match

test "an id or a name is a repeat exactly when it reads the same as another" (seed: u64) {
  var rng = random.new(seed)
  for one in names {
    for other in names {
      pair = [respelled(edit rng, one), respelled(edit rng, other)]
      expenses = pair.map(id => expense(id, 1, "rent", 1))
      grants = pair.map(name => grant(name, 1, (1, 1), []))
      expect (audit.check([], expenses, []) is none) == (one == other)
      expect (audit.check(grants, [], []) is none) == (one == other)
      if one == other {
        expect allocate.plan([], expenses) fails :repeated_expense(_)
        expect allocate.plan(grants, []) fails :repeated_grant(_)
      }
    }
  }
}

// Each name is a grant and a category, and every grant may pay 1 in every category. The totals and
// the costs are larger than that uses up, so a name that was split or merged would show.
test "the files' grants and categories are matched however each row spells them" (seed: u64) {
  var rng = random.new(seed)
  (total, cost) = (names.size + 80, names.size + 5)
  var grants = "grant,total,start,end,category,cap\n", expenses = "id,date,category,amount\n"
  for at, category in names {
    expenses.add("{at},2027-01-01,{cell(edit rng, category)},{cost}\n")
    for name in names {
      terms = "{total},2027-01-01,2027-01-01"
      grants.add("{cell(edit rng, name)},{terms},{cell(edit rng, category)},1\n")
    }
  }

  plan = allocate.plan(sheets.read_grants(grants), sheets.read_expenses(expenses))
  expect plan.returned == List.filled(names.size, 80)
  expect plan.uncovered == List.filled(names.size, 5)
}

test "a no-break space doesn't make one grant into two, or one category into two" {
  rows = """
    Youth Trust,100,2027-01-01,2027-01-31,Rent,100
    Youth\u{a0}Trust,100,2027-01-01,2027-01-31,Art\u{a0}supplies,100
    """
  expect sheets.read_grants("grant,total,start,end,category,cap\n{rows}")
    == [grant("Youth Trust", 100, (1, 31), [("rent", 100), ("art supplies", 100)])]
}

test "a grant from a file pays for a caller's expense whose category is spelled as in the file" {
  grants = sheets.read_grants(
    "grant,total,start,end,category,cap\nArts,900,2027-01-01,2027-12-31,Rent,900\n"
  )

  expect allocate.plan(grants, [expense("E-1", 1, "Rent", 650)]).returned == [250]
}

// Each grant has a category of its own, and so has one expense to pay for.
test "a caller's categories are matched however each grant and expense spells them" (seed: u64) {
  var rng = random.new(seed)
  grants = names.map(name => grant(name, 3, (1, 1), [(respelled(edit rng, name), 2)]))
  expenses = names.map(name => expense(name, 1, respelled(edit rng, name), 5))
  shares = List.filled_by(names.size, at => share(at, at, 2))
  expected = audit.Plan {
    shares,
    uncovered: List.filled(names.size, 3),
    returned: List.filled(names.size, 1),
  }

  expect allocate.plan(grants, expenses) == expected
  expect audit.check(grants, expenses, shares) == expected
}

test "a booked row finds its expense and its grant however it spells them" (seed: u64) {
  var rng = random.new(seed)
  grants = names.map(name => grant(respelled(edit rng, name), 1, (1, 1), [("rent", 1)]))
  expenses = names.map(name => expense(respelled(edit rng, name), 1, "rent", 1))
  last = names.size - 1
  var text = "id,grant,amount\n"
  for at, name in names {
    text.add("{cell(edit rng, name)},{cell(edit rng, names[last - at])},1\n")
  }

  expect sheets.read_booked(text, grants, expenses)
    == List.filled_by(names.size, at => share(at, last - at, 1))
}

// ## Ties

fn payer(rows: [Str]) -> Text {
  grants = sheets.read_grants("grant,total,start,end,category,cap\n{rows.join("\n")}")
  shares = allocate.plan(grants, [expense("E-1", 1, "rent", 100)]).shares
  grants[shares[0].grant].name.lower_ascii()
}

test "a tie goes to the same grant, whichever spelling of its name is on its first row" {
  rent = "Arts,100,2027-01-01,2027-12-31,rent,100"
  food = "arts,100,2027-01-01,2027-12-31,food,100"
  bank = "Bank,100,2027-01-01,2027-12-31,rent,100"
  expect payer([rent, food, bank]) == "arts"
  expect payer([food, rent, bank]) == "arts"
}

test "a curly apostrophe sorts as a straight one in a grant's name, but not in an id" {
  grants = ["Oa", "O{each("'", "‘", "’")}b"].map(name => grant(name, 1, (1, 1), [("rent", 1)]))
  expect allocate.plan(grants, [expense("E-1", 1, "rent", 1)]).returned == [1, 0]

  expenses = ["O’b", "Oa"].map(id => expense(id, 1, "rent", 1))
  expect allocate.plan(grants[..1], expenses).uncovered == [1, 0]
}

// Plans from a grants file whose rows are shuffled and respelled. Returns each share's expense, its
// grant's total and its amount.
fn shares_from_file(
  edit rng: random.Rng,
  grants: [Grant],
  expenses: [Expense],
) -> List<(Size, Amount, Amount)> {
  var rows = List<Text>()
  for one in grants {
    for category, cap in one.caps {
      terms = "{one.total},{one.start},{one.end}"
      rows.push("{cell(edit rng, one.name)},{terms},{cell(edit rng, category.name)},{cap}")
    }
  }

  rng.shuffle(edit rows)
  from_file = sheets.read_grants("grant,total,start,end,category,cap\n{rows.join("\n")}")
  shares = allocate.plan(from_file, expenses).shares
  shares.map(share => (share.expense, from_file[share.grant].total, share.amount)).sorted()
}

// With just three days, grants often end together. Each has a total of its own, to be known by.
test "the order and the spelling of a file's rows have no effect on who pays" (seed: u64) {
  var rng = random.new(seed)
  var grants = random_grants(edit rng, 10, 3, 100)
  for at, edit one in grants { one.total = Money.units(50 + at) }

  expenses = random_expenses(edit rng, 20, 3, 40)
  shares = shares_from_file(edit rng, grants, expenses)
  expect shares_from_file(edit rng, grants, expenses) == shares
}

// ## How a category is shown

// Each is written as it should be shown. The two of a pair count as one category.
const twins: List<(Text, Text)> = [
  ("maßnahmen", "massnahmen"),
  ("μισθός β", "μισθόσ β"),
  ("kids’ books", "kids' books"),
  ("‘ohana", "'ohana"),
  ("ofﬁce", "office"),
  ("5 µm", "5 μm"),
]

// Adds just what's never shown: a capital, extra spaces and invisible characters.
fn untidy_cell(edit rng: random.Rng, shown: Str) -> Text {
  capital = shown.first_bytes(1).upper_ascii()
  rest = shown[capital.size..].replace(" ", " {respelled(edit rng, "")}")
  "\"{respelled(edit rng, "")}{capital}\u{ad}{rest}{respelled(edit rng, "")}\""
}

test "the report, the CSV and each message show a category as its own row spells it" (seed: u64) {
  var rng = random.new(seed)
  pair = twins[each(0..twins.size)]
  (one, other) = each(pair, (pair.1, pair.0))
  (first, second) = (untidy_cell(edit rng, one), untidy_cell(edit rng, other))
  grants_text = "grant,total,start,end,category,cap\nA,9,2027-01-01,2027-01-01,{first},3\n"
  grants = sheets.read_grants(grants_text)
  expenses =
    sheets.read_expenses("id,date,category,amount\n1,2027-01-01,{first},2\n2,2027-01-01,{second},2")

  close = allocate.plan_around(grants, expenses, [])
  expect report.render_csv(grants, expenses, close).lines()[1..]
    == ["1,2027-01-01,{one},A,2.00,2.00", "2,2027-01-01,{other},A,1.00,1.00"]
  expect_csv_reads_back(grants, expenses, close)

  // The second expense is among the shares, and also among the uncovered costs.
  rows = report.render(grants, expenses, close.plan).lines()
  expect rows
      .filter(row => row.contains(" 2.00 "))
      .map(row => row.split_text("  ").filter(cell => not cell.is_empty())[2])
    == [one, other, other]

  expect sheets.read_grants("{grants_text}A,,,,{second},1") fails sheets.SheetError { message, .. }
    and message == "\"A\" already has a cap on {other}"

  expect sheets.read_booked(
    "id,grant,amount,category\n2,A,1,ΜΙΣΘΌΣ",
    grants,
    expenses,
  ) fails sheets.SheetError { message: mismatch, .. }
    and mismatch.ends_with("the category is \"μισθός\", but the expense's is \"{other}\"")
}
