// The small marks by which every screen shows whose something is.
import ../../src/team { Badge }

pub view Person(badge: Badge) {
  <span class="person color-{badge.color}">
    <span class="name">{badge.name}</span>
    if badge.is_me { " (you)" }
  </span>
}
