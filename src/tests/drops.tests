// What the report says of drops, of repeats and of answers that come late.
import ../main { report_of }

test "repeating an old answer doesn't cover the extension that answered it" {
  output = report_of("""
    order: policy
    1AC.1: A carbon tax cuts emissions
    1NC.1 >1AC.1: Industry moves abroad
    2AC.1 ^1AC.1 >1NC.1: A border fee stops that
    2NC.1 ^1NC.1: Industry moves abroad
    """)
  expect output == """
    Order: 1AC 1NC 2AC 2NC 1NR 1AR 2NR 2AR
    No notes, so taken as silent: 1NR 1AR 2NR 2AR

    Dropped by aff: 1
      in 1AR
        2NC.1  Industry moves abroad
            repeats 1NC.1

    Dropped by neg: 1
      in 2NC/1NR
        2AC.1  A border fee stops that
            repeats 1AC.1
            answered only in part by 2NC.1
            left unanswered: 2AC.1

    Disallowed: 0

    Covered: 2
      1AC.1  A carbon tax cuts emissions
          covered by 1NC.1
      1NC.1  Industry moves abroad
          covered by 2AC.1

    No speech left to answer: 0

    """
}

test "an old answer that's repeated once more is no late answer to the new point" {
  output = report_of("""
    order: policy
    1AC.1: A carbon tax cuts emissions
    1NC.1 >1AC.1: Industry moves abroad
    2AC.1 ^1AC.1 >1NC.1: A border fee stops that
    2NC.1 ^1NC.1: Industry moves abroad
    1AR.1 ^2AC.1 >2NC.1: They dropped the border fee
    2NR.1 ^2NC.1 >1AR.1: The fee is illegal
    2AR.1 ^1AR.1: Extend the border fee
    """)
  expect output == """
    Order: 1AC 1NC 2AC 2NC 1NR 1AR 2NR 2AR
    No notes, so taken as silent: 1NR

    Dropped by aff: 0

    Dropped by neg: 2
      in 2NC/1NR
        2AC.1  A border fee stops that
            repeats 1AC.1
            answered only in part by 2NC.1
            left unanswered: 2AC.1
      in 2NR
        1AR.1  They dropped the border fee
            repeats 2AC.1
            answered only in part by 2NR.1
            left unanswered: 2AC.1

    Disallowed: 1
      2NR.1  The fee is illegal
          repeats 2NC.1
          disallowed: new response to 1AR.1 in a final speech
          covered by 2AR.1

    Covered: 4
      1AC.1  A carbon tax cuts emissions
          covered by 1NC.1
      1NC.1  Industry moves abroad
          covered by 2AC.1
      2NC.1  Industry moves abroad
          repeats 1NC.1
          covered by 1AR.1
      2NR.1  The fee is illegal
          repeats 2NC.1
          disallowed: new response to 1AR.1 in a final speech
          covered by 2AR.1

    No speech left to answer: 1
      2AR.1  Extend the border fee
          repeats 1AR.1

    """
}

test "a new point that's answered in time can be argued to the end" {
  output = report_of("""
    order: policy
    1AC.1: A carbon tax cuts emissions
    1NC.1 >1AC.1: Industry moves abroad
    2AC.1 ^1AC.1 >1NC.1: A border fee stops that
    1NR.1 ^1NC.1 >2AC.1: The fee is illegal
    1AR.1 ^2AC.1 >1NR.1: Trade law has an exception
    2NR.1 ^1NR.1: The fee is illegal
    2AR.1 ^1AR.1 >2NR.1: The exception applies
    """)
  expect output == """
    Order: 1AC 1NC 2AC 2NC 1NR 1AR 2NR 2AR
    No notes, so taken as silent: 2NC

    Dropped by aff: 0

    Dropped by neg: 0

    Disallowed: 0

    Covered: 6
      1AC.1  A carbon tax cuts emissions
          covered by 1NC.1
      1NC.1  Industry moves abroad
          covered by 2AC.1
      2AC.1  A border fee stops that
          repeats 1AC.1
          covered by 1NR.1
      1NR.1  The fee is illegal
          repeats 1NC.1
          covered by 1AR.1
      1AR.1  Trade law has an exception
          repeats 2AC.1
          covered by 2NR.1
      2NR.1  The fee is illegal
          repeats 1NR.1
          covered by 2AR.1

    No speech left to answer: 1
      2AR.1  The exception applies
          repeats 1AR.1

    """
}

test "a new point needs an answer of its own, even where the old one is answered again" {
  output = report_of("""
    order: policy
    1AC.1: A carbon tax cuts emissions
    1NC.1 >1AC.1: Industry moves abroad
    2AC.1 ^1AC.1: Extend emissions
    2AC.2 >1NC.1: A border fee stops that
    2AC.3 ^1AC.1 >1NC.1: Few firms can move
    2NC.1 ^1NC.1 >2AC.2: The fee is illegal
    1AR.1 >1NC.1: Wages matter more than taxes
    """)
  expect output == """
    Order: 1AC 1NC 2AC 2NC 1NR 1AR 2NR 2AR
    No notes, so taken as silent: 1NR 2NR 2AR

    Dropped by aff: 1
      in 1AR
        2NC.1  The fee is illegal
            repeats 1NC.1
            answered only in part by 1AR.1
            left unanswered: 2NC.1

    Dropped by neg: 2
      in 2NC/1NR
        2AC.3  Few firms can move
            repeats 1AC.1
            answered only in part by 2NC.1
            left unanswered: 2AC.3
      in 2NR
        1AR.1  Wages matter more than taxes
            first made after neg's last chance for a new response

    Disallowed: 0

    Covered: 4
      1AC.1  A carbon tax cuts emissions
          covered by 1NC.1
      1NC.1  Industry moves abroad
          covered by 2AC.2, 2AC.3
      2AC.1  Extend emissions
          repeats 1AC.1
          covered by 2NC.1
      2AC.2  A border fee stops that
          covered by 2NC.1

    No speech left to answer: 0

    """
}

test "a repeat that's answered in part shows what was left" {
  output = report_of("order: policy\n1AC.1:\n1AC.2:\n2AC.1 ^1AC.1,1AC.2: both\n1NR.1 >1AC.1:")
  expect output.contains("""
      in 2NC/1NR
        2AC.1  both
            repeats 1AC.1, 1AC.2
            answered only in part by 1NR.1
            left unanswered: 1AC.2

    """)
}

test "a later answer is only shown if it's to a point that was left unanswered" {
  output = report_of("""
    order: policy
    1AC.1: A carbon tax cuts emissions
    1AC.2: Its revenue funds rebates
    2AC.1 ^1AC.1-2: Extend both
    2NC.1 >1AC.1: Industry moves abroad
    2NR.1 ^2NC.1: Industry still moves abroad
    """)
  expect output.contains("""
        2AC.1  Extend both
            repeats 1AC.1, 1AC.2
            answered only in part by 2NC.1
            left unanswered: 1AC.2

    Disallowed: 0
    """)
}

test "where each side opens with a case, the second speech drops the first" {
  output = report_of("""
    order: PC=pro CC=con PR=pro CR=con PS=pro CS=con PF=pro CF=con
    PC.1: The tax cuts emissions
    CC.1: The tax hurts the poor
    PR.1 >CC.1: Rebates make up for it
    CR.1 >PC.1: Industry moves abroad
    """)
  expect output == """
    Order: PC CC PR CR PS CS PF CF
    No notes, so taken as silent: PS CS PF CF

    Dropped by pro: 1
      in PS
        CR.1  Industry moves abroad

    Dropped by con: 2
      in CC
        PC.1  The tax cuts emissions
            answered later by CR.1
      in CR
        PR.1  Rebates make up for it

    Disallowed: 0

    Covered: 1
      CC.1  The tax hurts the poor
          covered by PR.1

    No speech left to answer: 0

    """
}
