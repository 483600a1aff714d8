// The small marks by which every screen shows whose something is.
import ../../src/team { Badge }

pub view Person(badge: Badge) {
  <span class="person color-{badge.color}">
    <span class="name">{badge.name}</span>
    if badge.is_me { " (you)" }
  </span>
}

// A place's number, in its holder's color. Your own are filled in.
pub view Ticket(number: Int, holder: Badge) {
  <span class="ticket color-{holder.color}" class.mine={holder.is_me}>"{number}"</span>
}
