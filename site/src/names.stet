// A person's name and initials, as the page draws them.
import avatar { Avatar }
import ../../share/direction

pub view CousinName(name: Str) {
  <span class="cousin"><Initials name={name}/><strong>{name}</strong></span>
}

// A name may come in an isolate, which Avatar would take for its first letter.
pub view Initials(name: Str) { <Avatar name={direction.without_controls(name)}/> }
