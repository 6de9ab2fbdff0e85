// Corrects wages on village public works after an open meeting. Build a Case or read one with
// `Case.from_json`, recalculate it with `Statement(case)`, and print that with `render`. To settle
// up, pass the statement to `ByWorker` or `Slip`.

pub module

// This covers the modules below, so no case can make an index, a sum or a `require` fail.
must only panic explicitly

import ./src/accounts
import ./src/crew_pay
import ./src/earthwork
import ./src/money
import ./src/pits
import ./src/problems
import ./src/records
import ./src/report
import ./src/statement
import ./src/summaries
import ./src/totals

// What goes in.
pub type Case = records.Case
pub type Schedule = records.Schedule
pub type Worker = records.Worker
pub type Crew = records.Crew
pub type Pit = records.Pit
pub type Mark = records.Mark
pub type Presence = records.Presence
pub type Payment = records.Payment
pub type Refund = records.Refund
pub type Payer = records.Payer
pub type Finding = records.Finding
pub type Measurement = records.Measurement
pub type SoilType = records.SoilType
pub type FalseName = records.FalseName
pub type SamePerson = records.SamePerson

// What comes out.
pub type Statement = statement.Statement
pub type CrewPay = crew_pay.CrewPay
pub type ValuedPit = pits.ValuedPit
pub type Account = accounts.Account
pub type Totals = totals.Totals

// Each person's totals, from a statement.
pub type ByWorker = summaries.ByWorker
pub type WorkerRow = summaries.WorkerRow
pub type Slip = summaries.Slip
pub type CrewRow = summaries.CrewRow
pub type Figures = summaries.Figures
pub type UnlistedWorker = summaries.UnlistedWorker

// Why a case is refused.
pub type Problem = problems.Problem
pub type DoubleBooking = problems.DoubleBooking
pub type TooLarge = money.TooLarge

// Ids and figures.
pub type WorkerId = records.WorkerId
pub type CrewId = records.CrewId
pub type PitId = records.PitId
pub type Money = money.Money
pub type Amount = money.Amount
pub type Length = earthwork.Length
pub type Metres = earthwork.Metres
pub type CubicMetres = earthwork.CubicMetres
pub type Fraction = records.Fraction
pub type Percent = records.Percent

// Returns a statement as plain text, to be read out at the meeting.
pub fn render(corrected: Statement) -> Text fails TooLarge { report.render(corrected) }

// Returns everyone's totals as plain text, for the office to settle up from.
pub fn render_by_worker(totals: ByWorker) -> Text { report.render_by_worker(totals) }

// Returns one person's totals as plain text, to be handed to them.
pub fn render_slip(slip: Slip) -> Text { report.render_slip(slip) }
