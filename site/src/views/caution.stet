// Something that the writer may want to mend, in a note or in the list of customers.
import icons { Icon }

pub view Caution(text: Str) {
  <p class="caution"><Icon name={icons.triangle_alert}/><span>{text}</span></p>
}
