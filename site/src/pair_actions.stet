// What a member can do about one of their pairs.
import calls
import widgets/dialog
import ../../src/pairs { OwnPair }
import ./dates

pub view PairActions(pair: OwnPair) {
  live decision = calls.deciding_on(pair)
  live title = pair.vote.details.title

  fn cancel() {
    question = "Cancel your pair with {pair.partner}?"
    detail = if pair.part == :helper {
      "{pair.partner} will be unpaired on “{@title}”, and you'll be expected to vote unless you're away."
    } else {
      "You'll both be unpaired on “{@title}”. If you now mean to vote, change your absence too."
    }

    if await dialog.confirm(
      question,
      detail,
      accept: "Yes, cancel it",
      decline: "Keep it",
      is_destructive: true,
    ) {
      await Server.pairs.cancel(@decision.seen)
    }
  }

  <div class="pair-actions" class.asked={pair.release is :asked_by_partner}>
    <p>{terms(pair)}</p>
    // A request outlasts a postponement, so it can be open before the cutoff too.
    if pair.release is :asked_by_me {
      <button
        class="small"
        aria-label="Withdraw request on {@title}"
        on.click={await Server.pairs.keep(@decision.seen)}
      >
        "Withdraw request"
      </button>
    }
    if pair.release is :asked_by_partner {
      <button
        class="small"
        aria-label="Release {pair.partner} on {@title}"
        on.click={await Server.pairs.release(@decision.seen)}
      >
        "Release them"
      </button>
      <button
        class="small"
        aria-label="Keep the pair on {@title}"
        on.click={await Server.pairs.keep(@decision.seen)}
      >
        "Keep the pair"
      </button>
    } else if pair.vote.stage is :before_cutoff {
      <button class="small" aria-label="Cancel pair on {@title}" on.click={await cancel()}>
        "Cancel pair"
      </button>
    } else if pair.release is :not_asked {
      <button
        class="small"
        aria-label="Ask for a release on {@title}"
        on.click={await Server.pairs.ask_for_release(@decision.seen)}
      >
        "Ask for a release"
      </button>
    }
  </div>
}

fn terms(pair: OwnPair) -> Text {
  match (pair.release, pair.vote.stage) {
    (:asked_by_partner, _) => "{pair.partner} asks to be released. That would leave you unpaired."
    (:asked_by_me, :before_cutoff) => "You've asked for a release. Either of you can also cancel until {dates.moment(pair.vote.cutoff)}."
    (:not_asked, :before_cutoff) =>
      "Either of you can cancel until {dates.moment(pair.vote.cutoff)}."
    (:asked_by_me, _) => "You've asked for a release. The pair stands until {pair.partner} agrees."
    (:not_asked, _) => "The cutoff has passed, so this only ends if you both agree."
  }
}
