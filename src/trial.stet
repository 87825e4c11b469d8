// What would come of publishing a plan now. Money is in euros.
import json { Json }
import ./airports { Airport }
import ./calendar { ClockTime, Weekday, clock }
import ./costs
import ./estimate { Estimate, sample_crowd }
import ./schedule { Aircraft }
import ./clashes { Clash }
import ./stands { StayView }
import ./state { Plan, State }

pub data Trial {
  fits: Bool,
  clashes: List<ClashView>,
  next_day_stands: Int,
  days: List<Estimate>,
  profit: Int,
}

pub Trial is Json

pub data ClashView {
  airport: Airport,
  weekday: Weekday,
  from: ClockTime,
  through: ClockTime,
  held: List<StayView>,
}

fn ClashView.of(clash: Clash, aircraft: [Aircraft]) -> ClashView {
  Clash { airport, weekday, from, through } = clash
  held = stands.stays_at(aircraft, airport, weekday)
    .filter(stay => stay.from.minute <= through and from <= stay.through.minute)
  ClashView { airport, weekday, from: clock(from), through: clock(through), held }
}

pub fn Trial.of(state: State, code: Str, plan: Plan) -> Trial {
  // `publish_weeks` claims to succeed on just the same condition.
  claim result.fits == state.with_weeks(code, plan).fits_stands()

  tried = state.with_weeks(code, plan)
  aircraft = tried.aircraft()

  views = clashes.find(tried.rotations()).map(clash => ClashView.of(clash, aircraft))
  days = Weekday.all.map(weekday => Estimate.of(aircraft, code, weekday, sample_crowd(weekday)))
  Trial {
    fits: views.is_empty(),
    clashes: views,
    next_day_stands: costs.of_stands(tried.whole_bill(code, tried.season().day)),
    days,
    profit: days.sum(day => day.accounts.profit),
  }
}
