import ../blame { blame }
import ../desk
import ../history { History }

// The style sheet has this many colors, so the setters of a larger team have to share.
const colors = 8

pub fn color_of(setter: Str, team: [Text]) -> Int {
  (team.find_where(name => name == setter) else panic("every setter is in the team")) % colors
}

pub view Setter(name: Str) {
  <span class="setter">
    <span class="swatch" data-color={color_of(name, desk.setters)}></span>
    {name}
  </span>
}

// The short answer to who is behind a subject's repeats.
pub view Culprit(history: History) {
  match blame(history) {
    :team => <span class="culprit" data-blame="team">"Team habit"</span>
    :one_setter(name) => <span class="culprit" data-blame="one-setter">"{name}'s habit"</span>
    :one_off(_) | :nobody => <span class="culprit" data-blame="one-off">"One-off"</span>
  }
}
