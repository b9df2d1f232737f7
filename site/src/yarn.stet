// How shades and weights are drawn.
import ../../src/shades { Shade }

pub fn kg(kilos: Int) -> Text { "{kilos.with_commas()} kg" }

// Sets `--shade` for the styles of whatever is inside it.
pub view Dyed(shade: Shade, children: view(), ...span) {
  live rgb = shade.color.strip_prefix("#")?.parse_digits(16) else 0

  <span style.--shade="rgb({@rgb >> 16} {(@rgb >> 8) & 255} {@rgb & 255})" ...>children()</span>
}

// A shade's name, after a dot of its color.
pub view ShadeTag(shade: Shade) {
  <Dyed shade={shade} class="shade-tag">
    {shade.name}
    if shade.is_retired { " (retired)" }
  </Dyed>
}
