// The loans that the simulator follows for the report. No node goes by these records, and none
// could keep them, since they outlast a lost result and an expelled lender.
import ./ledger { Task }
import ./protocol { ResultName }

pub data Loan { name: ResultName, lender: Text, borrower: Task }

pub type Loans {
  // How many loans of each result a task has yet to receive.
  unreceived: Map<ResultName, Map<Task, Int>> = Map(),
  pub readonly cancelled: List<Loan> = [],
}

pub fn Loans.new() -> Loans { Loans {} }

pub fn Loans.note_made(edit self, name: Str, borrower: Task) {
  @unreceived.get_or_insert(name, Map()).increment(borrower)
}

pub fn Loans.note_received(edit self, name: Str, borrower: Task) {
  edit counts = @unreceived[name]
  counts[borrower] -= 1
  if counts[borrower] == 0 { counts.swap_remove(borrower) }
  if counts.is_empty() { @unreceived.swap_remove(name) }
}

pub fn Loans.note_cancelled(edit self, take loan: Loan) { @cancelled.push(loan) }

// The tasks, live or not, that have a loan of this result that never reached them.
pub fn Loans.tasks_owed(self, name: Str) -> List<Task> {
  counts = @unreceived.get(name) else return []
  counts.keys()
}
