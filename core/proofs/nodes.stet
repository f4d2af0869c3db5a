// How the cells are packed, and which of them are free.

part of nodes

spec fn Nodes.cell(self, index: Int) -> Cell { @cells.get(index) else Cell {} }

spec fn with_cell(cells: [Cell], index: Int, cell: Cell) -> [Cell] {
  if 0 <= index < cells.size { cells.with_item_at(index, cell) } else { cells }
}

spec fn is_packed(cell: Cell, node: Node, upper: UpperHalves) -> Bool {
  cell.value == node.value.load_le64(0)
    and cell.next == node.next + 65_536 * upper.next
    and cell.stamp == node.stamp + 65_536 * upper.stamp
}

spec fn Nodes.stores_cells(self) -> Bool {
  @cells.size == @capacity
    and @far.size == max(@capacity - near_count, 0)
    and @upper.size == (if @capacity > max_small_capacity { @capacity } else { 0 })
    and every i in 0..@cells.size {
      node = if i < near_count { @near[i] } else { @far[i - near_count] }
      is_packed(@cells[i], node, if @upper.size > 0 { @upper[i] } else { UpperHalves {} })
    }
}

spec fn Nodes.has_free_list(self) -> Bool {
  @cells.count(cell => cell.owner is not none) == @used
    and @used + @free_list.size == @reached
    and @reached <= @cells.size
    and (@capacity > max_small_capacity or @first_free < 65_536)
    and (@free_list.size == 0 or @free_list[0] == @first_free)
    and (every i in @reached..@cells.size { @cells[i].owner is none })
    and (every j in 0..@free_list.size {
      @free_list[j] < @reached
        and @cells[@free_list[j]].owner is none
        and every i in 0..j { @free_list[i] != @free_list[j] }
    })
    and every j in 1..@free_list.size { @cell(@free_list[j - 1]).next == @free_list[j] }
}
