// Small pieces that several screens draw.
import avatar { Avatar }
import locale
import ../../src/board { Card }
import ./wording

// A task and its owner. The children go after the owner's name.
pub view TaskLine(card: Card, children: view()) {
  <div class="task-line">
    <Avatar name={card.owner.own_name}/>
    <div>
      <span class="title">{card.title}</span>
      <small><span class="owner">{card.owner.name}</span>children()</small>
    </div>
  </div>
}

var now = Clock.now()

task keep_time {
  loop {
    await sleep(1m)
    @now = Clock.now()
  }
}

// How long a wait has lasted. It stands out once it has lasted through two standups.
pub view Age(since: Moment) {
  <span
    class="age"
    tabindex="0"
    class.long={@now - since >= 48h}
    data-tip="Since {locale.date_time(since)}"
  >
    {wording.age(@now - since)}
  </span>
}
