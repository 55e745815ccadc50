// The plain model of a condition on five questions is its truth table, with a bit for each case.
type Asked = Int where 0 <= it <= 4
type Step = ask(Asked, is_leading: Bool) | choose(u8, u8, u8) | for_some(Asked, u8)

const columns: [u32; 5] = [0xaaaa_aaaa, 0xcccc_cccc, 0xf0f0_f0f0, 0xff00_ff00, 0xffff_0000]

fn table_of(logic: Logic, condition: Condition) -> u32 {
  fork = logic.fork_of(condition) else return if condition == yes { 0xffff_ffff } else { 0 }
  column = columns[fork.question]
  (column & table_of(logic, fork.if_true)) | (~column & table_of(logic, fork.if_false))
}

test "conditions agree with their truth tables, and are equal just if those are" (
  steps: List<Step>,
) {
  var logic = Logic(1_000_000)
  var made: List<(Condition, u32)> = [(no, 0), (yes, 0xffff_ffff)]
  for step in steps {
    (condition, table): (Condition, u32) = match step {
      :ask(question, is_leading) => (logic.ask(question, is_leading), columns[question])
      :choose(first, second, third) => {
        (a, b, c) = (
          made[Int(first) % made.size],
          made[Int(second) % made.size],
          made[Int(third) % made.size],
        )
        (logic.choose(a.0, b.0, c.0), (a.1 & b.1) | (~a.1 & c.1))
      }
      :for_some(question, index) => {
        (inner, bits) = made[Int(index) % made.size]
        low = ((bits & columns[question]) >> (1 << question)) | (bits & ~columns[question])
        (logic.for_some(Set.of<Question>([question]), inner), low | (low <<% (1 << question)))
      }
    }

    expect table_of(logic, condition) == table
    for (other, bits) in made {
      expect (other == condition) == (bits == table)
      telling = logic.tell_apart(condition, logic.but_not(other, condition))
      expect (table_of(logic, telling) & (table | bits)) == table
    }

    made.push((condition, table))
  }
}

test "two arms are told apart by their own test, whatever led up to it" {
  var logic = Logic(1000)
  asked = [logic.ask(0), logic.ask(1)]
  (before, test) = each((asked[0], asked[1]), (asked[1], asked[0]))
  expect logic.tell_apart(logic.both(before, test), logic.but_not(before, test)) == test
}

test "thirty questions that each get a partner later stay cheap" {
  var logic = Logic(10_000), any = no
  for question in 0..30 { _ = logic.ask(question) }
  for question in 0..30 {
    any = logic.either(any, logic.both(logic.ask(question), logic.ask(question + 30)))
  }

  expect logic.questions_in(any).size == 60
  logic.effort_left = 10
  expect logic.negated(any) fails TooTangled {}
}
