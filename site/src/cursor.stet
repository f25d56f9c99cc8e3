// Where the arrow keys lead on the grid.
import widgets/list_keys
import ./deals { Deal }

// Left and Right go through the deals in reading order, so they reach them all, however few are
// left. Up and Down go to the nearest deal in the next row that has one.
pub fn after_key(key: Str, from: Deal, deals: [Deal]) -> Deal? {
  match key {
    "ArrowUp" => nearest(from, deals.filter(deal => deal.hare < from.hare))
    "ArrowDown" => nearest(from, deals.filter(deal => deal.hare > from.hare))
    else => {
      move = try list_keys.move_for(key, :row)
      deals[try list_keys.item_after(move, deals.find(from), deals.size, :stop, _ => true)]
    }
  }
}

fn nearest(from: Deal, deals: [Deal]) -> Deal {
  deals.min_by(deal => ((deal.hare - from.hare).abs(), (deal.fox - from.fox).abs())) else from
}
