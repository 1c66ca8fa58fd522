// Each part has an icon and a color, which are the same on every screen.
import icons { Icon }
import ../../share/parts { Part }

pub view PartIcon(part: Part) {
  match part {
    :editor => <Icon name={icons.scissors}/>
    :director => <Icon name={icons.megaphone}/>
    :composer => <Icon name={icons.music}/>
  }
}

pub view MyPart(part: Part) {
  <span class="badge part-badge part-{part.name}">
    <PartIcon part={part}/>"You're the {part.name}"
  </span>
}
