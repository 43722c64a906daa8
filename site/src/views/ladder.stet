import ../rules/offer { Offer }
import ../rules/ranking
import ../rules/voyage { Voyage }
import ../words

// The offered load is this percentage of a bar's track. A far looser limit runs off the end.
const load_mark = 60.0

pub view Ladder(voyage: Voyage, offer: Offer) {
  <section class="panel padded">
    <h2>"What each limit allows"</h2>
    <p class="muted">"The shortest bar sets the load."</p>
    <ol class="ladder" style.--mark="{load_mark}%">
      for place, limit in ranking.rank(voyage, offer) key place {
        length = load_mark * F64(limit.tons) / F64(offer.load)
        <li class.binding={limit.tons == offer.load}>
          <span>{words.limit_title(voyage, limit.cause)}</span>
          <b>{words.tons(limit.tons)}</b>
          <div class="track">
            <div
              class="bar"
              class.overrun={length > 100.0}
              style.width="{min(length, 100.0).round_to(1)}%"
            ></div>
          </div>
        </li>
      }
    </ol>
  </section>
}
