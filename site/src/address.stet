// The page's address, which says whether it shows the game or a card that someone sent.
import browser
import router
import url
import ./link { Gift }

// url.parse would refuse some addresses that a browser opens, such as one with a backslash.
pub live query = Text(router.url.cut('#').0.cut('?').1 else "")
pub live has_card = url.find_param(@query, "card") is not none

pub fn link_to(gift: Gift) -> Text {
  "{window.location.origin}{window.location.pathname}?{gift.query()}"
}

pub fn close_card() { router.push("?") }
