// The drawing of a vat, and the words that go with it.
import ../../src/board { Outlook, Vat, Who }
import ../../src/shades { Shade }
import ./yarn { Dyed, kg, ShadeTag }

pub type Look = solid | compromise | awaited

pub data Layer { kilos: Int, look: Look }

pub view VatDrawing(vat: Vat) {
  live layers = vat.shares.map(share => Layer {
    kilos: share.kilos,
    look: if share.prefers is none { :solid } else { :compromise },
  })

  <Layers shade={vat.shade} minimum={vat.shade.minimum} layers={@layers}/>
}

// The share of a vat's height that a layer needs to have a line on it. That's 8 pixels in the
// smallest drawing, so lines never hide more than an eighth of the dye.
const thinnest_lined = 0.08

// Joins each look's thin layers into one, since a browser rounds each layer's height and starts
// its stripes afresh.
fn with_thin_ones_joined(layers: [Layer], thinnest: F64) -> List<Layer> {
  Look.all.flat_map(look => {
    alike = layers.filter(layer => layer.look == look)
    var joined = alike.filter(layer => F64(layer.kilos) >= thinnest)
    rest = alike.filter(layer => F64(layer.kilos) < thinnest).sum(layer => layer.kilos)
    if rest > 0 { joined.push(Layer { kilos: rest, look }) }
    joined
  })
}

// Each request is a layer of dye, if there's room to tell them apart, and the dashed line is the
// minimum. The words beside it say the same, so a screen reader skips it.
pub view Layers(shade: Shade, minimum: Int, layers: List<Layer>) {
  live room = max(F64(layers.sum(layer => layer.kilos)) * 1.05, F64(minimum) * 1.25)
  live thinnest = @room * thinnest_lined

  <Dyed shade={shade} class="vat" aria-hidden="true">
    <span class="dye">
      for i, layer in with_thin_ones_joined(layers, @thinnest) key i {
        <span
          class="layer {layer.look.name}"
          class.lined={F64(layer.kilos) >= @thinnest}
          style.height="{F64(layer.kilos) * 100.0 / @room}%"
        ></span>
      }
    </span>
    <span class="line" style.bottom="{F64(minimum) * 100.0 / @room}%"></span>
  </Dyed>
}

pub view Legend() {
  <p class="legend muted" aria-hidden="true">
    <span><i class="layer"></i>"Favorite"</span>
    <span><i class="layer compromise"></i>"Would accept"</span>
    <span><i class="line"></i>"Minimum"</span>
  </p>
}

pub view Weight(kilos: Int, minimum: Int) {
  <p class="weight"><strong>{kilos.with_commas()}</strong>" of {kg(minimum)}"</p>
}

pub view OutlookStatus(outlook: Outlook) {
  match outlook {
    :gathering(committed) => <span class="status primary">
      "Gathering, {kg(committed)} committed"
    </span>
    :fills(0) => <span class="status success">"Fills on favorites"</span>
    :fills(count) => <span class="status success">
      "Fills with {count.with_noun("compromise", "compromises")}"
    </span>
    :short(kilos) => <span class="status warning">"{kg(kilos)} short"</span>
    :unwanted => <span class="status">"No open requests"</span>
  }
}

pub view WhoIs(who: Who?) {
  <div class="who">
    if who is some(known) {
      <strong>
        if known.is_mine { "You" } else { {known.label} }
      </strong>
      <small>{known.purpose}</small>
    } else {
      <strong class="muted">"Another label"</strong>
    }
  </div>
}

pub view Preference(prefers: Shade?) {
  <span class="preference">
    if prefers is some(shade) {
      <span class="muted">"Prefers "</span><ShadeTag shade={shade}/>
    } else {
      "Favorite shade"
    }
  </span>
}
