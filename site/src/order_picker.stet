// Chooses an airing order by its id, or the story's own by "".
import /share/story { Order }

pub view OrderPicker(label: Str, orders: List<Order>, chosen: Text, on.pick: Text) {
  <label>
    {label}
    <select value={chosen} on.change={await on.pick(value)}>
      <option value="">"The story's order"</option>
      for order in orders { <option value={order.id}>{order.name}</option> }
    </select>
  </label>
}
