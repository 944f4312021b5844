// All that the scoreboard says about a blend, so that the view has nothing left to decide.
import ./averages { Average }
import ./delays { Worst }
import ./measures { counted_wait, gains_car, has_car, loses_car, name_of, strands_a_rider }
import ./study { Study }
import ./totals { Totals }
import ./words { Comparison, Figure, is_written_average, written_change, written_worst }

pub type Scores {
  pub readonly served: Text,
  pub readonly stranded_badge: Text?,
  pub readonly picked_up_badge: Text?,
  pub readonly waiting: Figure,
  pub readonly waiting_caveat: Text?,
  pub readonly average_wait: Comparison?,
  pub readonly driving: Figure,
  pub readonly driving_span: Text,
  pub readonly worst_delay: Figure,
  pub readonly worst_off: Text?,
}

pub fn Scores.of(study: Study, accepted: [Size]) -> Scores {
  spec riders = range_list(0, study.city.riders.size)
  spec plan = study.untangled.blend(accepted)
  spec stranded = riders.count(rider => loses_car(study, plan, rider))
  spec picked_up = riders.count(rider => gains_car(study, plan, rider))

  // One stranding chain is enough for both warnings, however many riders are newly served.
  claim if any chain in accepted { strands_a_rider(study, chain) } {
    result.stranded_badge is some(badge)
      and badge.bytes == signed_decimal(stranded) + " stranded".bytes
      and result.waiting_caveat == "Stranding chains add delays, never savings"
      and result.waiting.tone != :good
      and result.driving.tone != :good
      and result.average_wait is some(average)
      and average.after.text == "Stranded"
      and average.after.tone == :bad
  } else {
    result.stranded_badge is none and result.waiting_caveat is none
  }

  claim result.waiting.text.bytes
    == written_change(riders.sum(rider => counted_wait(study, plan, rider)))
  claim result.served.bytes
    == signed_decimal(riders.count(rider => has_car(plan, rider)))
      + " of ".bytes
      + signed_decimal(riders.size)
  claim match result.picked_up_badge {
    some(badge) =>
      picked_up > 0 and badge.bytes == signed_decimal(picked_up) + " newly served".bytes
    none => picked_up == 0
  }

  claim match Average.of_blend(study, accepted) {
    some(average) => result.average_wait is some(written) and is_written_average(written, average)
    none => result.average_wait is none
  }

  claim result.worst_delay.text.bytes == written_worst(Worst.of_blend(study, accepted))
  claim match Worst.of_blend(study, accepted) {
    :nobody => result.worst_off is none
    :delayed(rider, _) | :stranded(rider) => result.worst_off == name_of(study, rider)
  }

  totals = Totals.of(study, accepted)
  worst = Worst.of_blend(study, accepted)
  old_meters = totals.meters - totals.meters_change
  Scores {
    served: "{totals.served} of {study.city.riders.size}",
    stranded_badge: if totals.stranded > 0 { "{totals.stranded} stranded" } else { none },
    picked_up_badge: if totals.picked_up > 0 { "{totals.picked_up} newly served" } else { none },
    waiting: words.blend_wait_figure(totals),
    waiting_caveat: if totals.stranded > 0 {
      "Stranding chains add delays, never savings"
    } else {
      none
    },
    average_wait: Average.of_blend(study, accepted).map(words.average_figures),
    driving: words.driving_figure(totals.meters_change, totals.stranded),
    driving_span: "{words.distance(old_meters)} → {words.distance(totals.meters)}",
    worst_delay: words.worst_figure(worst),
    worst_off: worst.rider().map(rider => study.rider_name(rider).text()),
  }
}
