// The control that gives the parties their orders, and shows which one stands.
import icons { Icon }
import widgets/menus
import ./requests
import ./rules/navigator { Order }

table effect_of(order: Order) -> Str {
  :usual   => "Each party goes by its own temper"
  :careful => "Probe all but the freshest tracks"
  :hurry   => "Trust any track that has no flag"
}

// This is a menu and not a select, which would keep the shortcuts' letters while it had the focus.
pub view Orders(standing: Order) {
  <div class="orders panel">
    <menus.Menu
      class="plain order-{standing.name}"
      aria-label="Orders: {standing.label}"
      popup_label="Orders"
      popup_class="order-list"
    >
      view label() {
        <small>"Orders"</small>
        <b>{standing.label}<Icon name={icons.chevron_down}/></b>
      }
      for order in Order.all {
        <menus.RadioItem checked={order == standing} on.click={requests.add(:order(order))}>
          <span><b>{order.label}</b><small>{effect_of(order)}</small></span>
        </menus.RadioItem>
      }
    </menus.Menu>
  </div>
}
