// The published sheets of a camp, as one map.
import json { Json }
import ./camp { Sheet }
import ./draft { Work }
import ./edge { Edge }
import ./geometry/border { Border, Span }
import ./geometry/plane { Point, Rectangle }
import ./merging { merge_areas }
import ./legend { Legend }
import ./seam { Seam, Side, spans_of }

pub data Credit { sheet: Text, pair: List<Text> }
pub data MapSheet { id: Text, name: Text, bounds: Rectangle, pair: List<Text> }

pub data MapArea {
  unit: Text,
  boundary: List<Point>,
  holes: List<List<Point>>,
  area: F64,
  credits: List<Credit>,
}

pub data MapUnit { symbol: Text, name: Text, color: Text }
pub data MapFault { trace: List<Point>, credit: Credit }

// What one pair says about the disputed stretch.
pub data Reading { credit: Credit, edge: Edge }
pub data MapDispute { from: Point, to: Point, note: Text, first: Reading, second: Reading }

// `legend` has just the units that are on the map, youngest first.
pub data ClassMap is Json {
  name: Text,
  sheets: List<MapSheet>,
  areas: List<MapArea>,
  faults: List<MapFault>,
  disputes: List<MapDispute>,
  legend: List<MapUnit>,
}

// Whether the map marks a dispute over just this span of the border.
pub spec fn ClassMap.marks(self, border: Border, span: Span) -> Bool {
  any it in @disputes {
    it.from == border.point(span.from) and it.to == border.point(span.to)
  }
}

pub spec fn ClassMap.has_only_listed_areas(self) -> Bool {
  every area in @areas {
    any unit in @legend { unit.symbol == area.unit }
  }
}

// `seams` has the seam between each two of the sheets that adjoin.
pub fn ClassMap.new(name: Str, works: [Work], seams: [Seam], legend: Legend) -> ClassMap {
  claim every seam in seams {
    every span in spans_of(seam.shown_disputes) { result.marks(seam.border, span) }
  }

  // If there's a legend and it lists the sheets' words, each area is a unit in the map's legend.
  claim if not legend.units.is_empty()
      and (every work in works { legend.allows_all(work.draft.adjusted) }) {
    result.has_only_listed_areas()
  }

  areas = areas_of(works, legend)
  units = units_of(areas, legend)
  ClassMap {
    name,
    sheets: works.map((Work { sheet, .. }) => MapSheet {
      id: sheet.id,
      name: sheet.name,
      bounds: sheet.bounds,
      pair: sheet.names(),
    }),
    areas,
    faults: works.flat_map(work => faults_of(work)),
    disputes: seams.flat_map(seam => disputes_of(seam)),
    legend: units,
  }
}

fn credit_for(sheet: Sheet) -> Credit { Credit { sheet: sheet.id, pair: sheet.names() } }

fn areas_of(works: [Work], legend: Legend) -> List<MapArea> {
  merge_areas(works.map(work => work.draft.adjusted), legend).map(area => MapArea {
    unit: area.unit,
    boundary: area.region.boundary,
    holes: area.region.holes,
    area: area.region.area,
    credits: area.sources.map(source => credit_for(works[source].sheet)),
  })
}

fn units_of(areas: [MapArea], legend: Legend) -> List<MapUnit> {
  legend.units
    .filter(unit => areas.any(area => area.unit == unit.symbol))
    .map(unit => MapUnit { symbol: unit.symbol, name: unit.name, color: unit.color })
}

fn faults_of(work: Work) -> List<MapFault> {
  work.draft.adjusted.faults.map(trace => MapFault { trace, credit: credit_for(work.sheet) })
}

fn disputes_of(seam: Seam) -> List<MapDispute> {
  seam.shown_disputes.map(dispute => MapDispute {
    from: seam.border.point(dispute.excerpt.span.from),
    to: seam.border.point(dispute.excerpt.span.to),
    note: dispute.note,
    first: reading_of(seam.first, dispute.excerpt.span),
    second: reading_of(seam.second, dispute.excerpt.span),
  })
}

fn reading_of(side: Side, span: Span) -> Reading {
  Reading { credit: credit_for(side.sheet), edge: side.edge.in_symbols.within(span) }
}
