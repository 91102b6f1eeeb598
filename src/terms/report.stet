// The terms that the claims in report.stet use, besides those in promises.stet.
part of report

// This takes a clash's sides from the ledger, since they can't be told without judging the moves.
spec fn keeps_resolutions(report: Report, decisions: [Decision], entries: [Entry]) -> Bool {
  if report.approved is some(approved) {
    every resolution in decisions {
      if goes_against(resolution, approved.estimate, decisions) {
        any entry in entries {
          answers(entry, resolution.entry, approved.estimate, report, entries)
        }
      }
    }
  }
}

spec fn are_views_of(views: [WorkView], assessed: [Assessed]) -> Bool {
  views.size == assessed.size and every at, item in assessed { is_view_of(views[at], item) }
}

// The view shows this record as it was assessed.
spec fn is_view_of(view: WorkView, item: Assessed) -> Bool {
  shows(view.move, item.work.record.entry)
    and view.spent == item.work.spent
    and view.is_finished == item.work.is_finished
    and (view.standing == "covered") == (item.cover is :covered(_))
    and (view.standing == "needs_ratification") == (item.cover is :needs_ratification(_))
    and (view.standing == "unauthorized") == (item.cover is :unauthorized(_))
    and (view.standing == "ratified") == (item.cover is :ratified)
    and (view.standing == "declined") == (item.cover is :declined)
    and (view.standing == "disputed") == (item.cover is :disputed(_))
    and (view.standing == "withdrawn") == (item.cover is :withdrawn)
    and if item.cover is :disputed(dispute) {
      (view.reason is none) == (dispute is :rulings_disagree)
    }
}
