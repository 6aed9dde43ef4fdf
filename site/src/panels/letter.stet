import ../rules/links { Dimension }
import ../rules/roles { Role }

// A dimension's letter, in the color that it has on the drawing.
pub view Letter(dimension: Dimension, role: Role) {
  <span class="letter role-{role.name}">{dimension.letter()}</span>
}
