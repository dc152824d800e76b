// Every line is painted for one row or one area.
import ./plan { Side }

// An area's `index` is its position among the obstacles.
pub type Owner = row(aisle: Size, side: Side) | area(index: Size)

pub data Owned<T> { owner: Owner, line: T }

pub fn Owner.owning<T: Copy>(self, lines: [T]) -> List<Owned<T>> {
  lines.map(line => Owned { owner: self, line })
}

pub fn lines_in<T: Copy>(owned: [Owned<T>]) -> List<T> {
  // The totals' claims rest on this leaving no line out.
  claim result.size == owned.size and every i, line in result { identical(line, owned[i].line) }

  owned.map(it => it.line)
}
