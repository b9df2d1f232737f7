// The drawing of a vat, and the words that go with it.
import ../../src/board { Outlook, Vat }
import ./yarn { Dyed, kg }

// Each request is a layer of dye, and the line is the minimum. The words beside it say the same, so
// a screen reader skips it.
pub view VatDrawing(vat: Vat) {
  live room = max(F64(vat.kilos) * 1.05, F64(vat.shade.minimum) * 1.25)

  <Dyed shade={vat.shade} class="vat" aria-hidden="true">
    <span class="dye">
      for i, share in vat.shares key i {
        <span
          class="layer"
          class.compromise={share.prefers is not none}
          style.height="{F64(share.kilos) * 100.0 / @room}%"
        ></span>
      }
    </span>
    <span class="line" style.bottom="{F64(vat.shade.minimum) * 100.0 / @room}%"></span>
  </Dyed>
}

pub view Legend() {
  <p class="legend muted" aria-hidden="true">
    <span><i class="layer"></i>"Favorite"</span>
    <span><i class="layer compromise"></i>"Would accept"</span>
    <span><i class="line"></i>"Minimum"</span>
  </p>
}

pub view Weight(kilos: Int, minimum: Int) {
  <p class="weight"><strong>{kilos.with_commas()}</strong>" of {kg(minimum)}"</p>
}

pub view OutlookStatus(outlook: Outlook) {
  match outlook {
    :fills(0) => <span class="status success">"Fills on favorites"</span>
    :fills(count) => <span class="status success">
      "Fills with {count.with_noun("compromise", "compromises")}"
    </span>
    :short(kilos) => <span class="status warning">"{kg(kilos)} short"</span>
    :unwanted => <span class="status">"No requests yet"</span>
  }
}
