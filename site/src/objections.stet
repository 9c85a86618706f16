// The time that a student has to object to a check.
import locale
import ../../share/checking
import ../../src/cases { CaseFile }

// `times` is those of these that are still to come. It goes by the server's clock, since a device's
// may be wrong. The screens' own queries can't say, or they would be run every two seconds.
pub helper upcoming(moments: List<Moment>) {
  var reached = Moment.epoch()

  pub live times = moments.filter(it => @reached < it)

  task follow_clock {
    restart on moments

    while not @times.is_empty() {
      // If the server can't be reached, the page already says so.
      @reached = await Server.cases.current_time() catch _ {
        await sleep(5s)
        continue
      }

      // A longer sleep would miss the time that a device spends suspended.
      next = @times.min() else return
      await sleep(min(next - @reached, 1m))
    }
  }
}

// `until` is the earliest time that an open case can be refused, if that's still to come.
pub helper refusal_wait(file: CaseFile) {
  live from = checking.refusable_from(file.routes, file.answers, file.checks)
  live waits = upcoming(if file.decision is none and @from is some(moment) { [moment] } else { [] })
  pub live until = @waits.times.min()
}

// To the second, since a try in the earlier part of that minute would be refused.
pub fn exact_time(moment: Moment) -> Text { locale.date_time(moment, time_style: :medium) }
