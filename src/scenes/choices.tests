// Loading employees' choices of funds.
import server/scenarios { CommandResult, Peers, run_command, write_file }
import ../fake_clearing { FakeClearing }
import ../main {
  closed_warning, hear_ann_bounce, load_choices, load_mergers, refusal, with_more_for_ann,
  with_tool,
}

with scenarios
with Peers = FakeClearing()

test "an employee has one choice for each date" {
  with_tool(() => {
    expect load_choices("ann,2027-01-01,A,1\nann,2027-02-01,B,2").stdout
      == "2 added, 0 amended, 0 unchanged.\n"
    expect load_choices("ann,2027-01-01,a,1").stdout == "0 added, 0 amended, 1 unchanged.\n"
    expect load_choices("ann,2027-01-01,C,1") == refusal(
      "line 2: ann already has another choice dated 2027-01-01; use --amend to replace it"
    )
    expect load_choices("ann,2027-01-01,C,1\nann,2027-01-01,D,1", "--amend")
      == refusal("line 3: ann has an earlier row for 2027-01-01")
    expect load_choices("ann,2027-01-01,C,1", "--amend").stdout
      == "0 added, 1 amended, 0 unchanged.\n"
    expect load_choices("ann,2027-01-01,C,1").stdout == "0 added, 0 amended, 1 unchanged.\n"
  })
}

test "a choice needs a fund's identifier and an account" {
  with_tool(() => {
    row = each("ann,2027-01-01,,1", "ann,2027-01-01,A & B,1", "ann,2027-01-01,A,")
    expect load_choices(row).exit_code == 1
  })
}

// ## Choices that lead to a closed account

// A has closed Ann's account, and X has merged into A.
fn with_closed_account(story: fn()) {
  with_more_for_ann(() => {
    hear_ann_bounce(1, "account_closed")
    expect load_mergers("X,2026-06-01,A").exit_code == 0
    story()
  })
}

test "a choice that leads to a closed account is recorded, with a warning the first time" {
  with_closed_account(() => {
    fund = each("A", "X")
    rows = "bob,2027-03-01,{fund},2\nann,2027-03-01,{fund},1"
    expect load_choices(rows) == CommandResult {
      stdout: "2 added, 0 amended, 0 unchanged.\n",
      stderr: closed_warning(3, "ann", "A"),
    }

    expect load_choices(rows) == CommandResult { stdout: "0 added, 0 amended, 2 unchanged.\n" }
  })
}

test "an amended choice is warned of too" {
  with_closed_account(() => {
    expect load_choices("ann,2026-01-01,A,9", "--amend") == CommandResult {
      stdout: "0 added, 1 amended, 0 unchanged.\n",
      stderr: closed_warning(2, "ann", "A"),
    }
  })
}

test "a bad time zone stops no choice, and is only mentioned if a warning may be missing" {
  with_closed_account(() => {
    id = each("ann", "bob")
    write_file("rows.csv", "employee,date,fund,account\n{id},2027-03-01,X,1\n")
    result = run_command("TZ=Nowhere/Else choices rows.csv")
    expect result.exit_code == 0 and result.stdout == "1 added, 0 amended, 0 unchanged.\n"
    expect if id == "ann" { result.stderr.contains("couldn't check") } else { result.stderr == "" }
  })
}

test "a file of choices that's refused gives no warning" {
  with_closed_account(() => {
    expect load_choices("ann,2027-03-01,A,1\nann,2027-03-01,B,1")
      == refusal("line 3: ann has an earlier row for 2027-03-01")
  })
}
