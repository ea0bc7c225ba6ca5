// Tells a member what other people have done to their pairs and offers.
import locale
import ../../src/news { NewsItem }
import ./dates

pub view NewsPanel(items: List<NewsItem>) {
  var now = Clock.now()

  task keep_time {
    run while not items.is_empty()

    loop {
      @now = Clock.now()
      await sleep(15s)
    }
  }

  newest = items.first() else return

  <aside class="card news" aria-label="News">
    <header class="row">
      <h2>"Since you last looked"</h2>
      <button class="small ghost end" on.click={await Server.news.dismiss(newest.id)}>
        "Dismiss"
      </button>
    </header>
    <ul>
      for item in items {
        <li class.setback={is_setback(item)}>
          <span>{sentence(item)}</span>
          // widgets/relative_time would give the reader's time as the title. A device's clock can
          // be behind the server's, and news is never in the future.
          <time datetime="{item.at}" title={dates.moment(item.house_time)}>
            {locale.relative_time(item.at, max(@now, item.at))}
          </time>
        </li>
      }
    </ul>
  </aside>
}

// Whether the member may now need another partner.
fn is_setback(item: NewsItem) -> Bool {
  item.what is :declined | :canceled | :release_asked | :vote_changed | :seat_changed
}

fn sentence(item: NewsItem) -> Text {
  (partner, votes) = (item.partner, locale.list(item.vote_titles.map(title => "“{title}”")))
  pair = match item.part {
    none => "your pair with {partner}"
    some(:asker) => "{partner}'s favor to you"
    some(:helper) => "your favor to {partner}"
  }

  // The same, for a sentence that has already named the partner.
  named = match item.part {
    none => "your pair"
    some(:asker) => "their favor to you"
    some(:helper) => "your favor to them"
  }

  match item.what {
    :declined => "{partner} declined your offer on {votes}."
    :paired if item.part is not none => "{partner} will stay away from {votes} as a favor to you."
    :paired => "{partner} accepted your offer on {votes}."
    :canceled => "{partner} canceled {named} on {votes}."
    :release_asked => "{partner} asked to be released from {named} on {votes}."
    :request_withdrawn => "{partner} no longer asks to be released on {votes}."
    :release_refused => "{partner} didn't release you on {votes}, so {named} stands."
    :released => "{partner} released you from {named} on {votes}."
    :rescheduled if item.part is not none =>
      "The time or cutoff of {votes} changed, but {pair} stands."
    :rescheduled => "The time or cutoff of {votes} changed. Your pair with {partner} stands."
    :vote_changed => "A clerk changed {votes}, so {pair} lapsed."
    :vote_withdrawn => "{votes} was withdrawn, which ends {pair}."
    :seat_changed => "A seat changed, so {pair} on {votes} lapsed."
  }
}
