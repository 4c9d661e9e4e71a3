// A list that's kept in a Table, so that a draft of the show copies it at no cost. It does the work
// of shared_state's Queue, which has no claims for a proof to build on.
import shared_state { Table, Visitor }

pub type Column<T: Copy + Owned> {
  rows: Table<Int, T> = Table(),
  pub readonly size: Size = 0,
  pub readonly items: ProofOnly<List<T>> = proof_only([]),
}
  claim @items.size == @size
  claim every index in 0..@size { identical(@rows.get(index), some(@items[index])) }

pub fn Column.new<T: Copy + Owned>() -> Column<T> {
  claim result.size == 0

  Column {}
}

pub fn Column.visit(edit self, edit visitor: Visitor) {
  claim identical(@items, old @items)

  @rows.visit(edit visitor)
}

pub fn Column.at(self, index: Int) -> read T {
  proved require 0 <= index < @size
  claim identical(result, @items[index])

  @rows.at(index)
}

pub fn Column.set(edit self, index: Int, take item: T) {
  proved require 0 <= index < @size
  claim identical(@items, (old @items).with_item_at(index, item))

  @items = proof_only(@items.with_item_at(index, item))
  @rows.put(index, item)
}

pub fn Column.push(edit self, take item: T) {
  claim identical(@items, old @items + [item])

  @items = proof_only(@items + [item])
  @rows.put(@size, item)
  @size += 1
}

pub fn Column.remove_last(edit self) {
  proved require @size > 0
  claim identical(@items, (old @items)[..old @size - 1])

  @size -= 1
  @items = proof_only(@items[..@size])
  @rows.remove(@size)
}
