// Small pieces that several screens draw.
import avatar { Avatar }
import ../../src/board { Card }

// A task and its owner. The children go after the owner's name.
pub view TaskLine(card: Card, children: view()) {
  <div class="task-line">
    <Avatar name={card.owner.name}/>
    <div>
      <span class="title">{card.title}</span>
      <small><span class="owner">{card.owner.name}</span>children()</small>
    </div>
  </div>
}
