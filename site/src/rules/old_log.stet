// Brings a log from before there were cars up to date. No other code reads `ends_in_gap`, and it's
// false in every log once that's open.
//
// The field stays in FuelLog because each saved log has it. If it were dropped, the next save would
// keep a second copy of that log in the browser, as "fuel-log.replaced", which Erase log leaves.
part of log

// An older log doesn't say where its waiting gap ended, so that reaches just past its newest fill.
pub fn FuelLog.upgraded(self) -> FuelLog {
  claim result.fills == @fills

  if not @ends_in_gap { return self }
  newest = @fills[@fills.size - 1]
  odometer = Odometer.of(newest.odometer + 1) else newest.odometer
  FuelLog { ..self, gap_end: Stop { odometer, date: newest.date }, ends_in_gap: false }
}
