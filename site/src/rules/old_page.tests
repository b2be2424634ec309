// What the page stored when it had 9,999 glaciers. It's spelled out, so that it can't follow a
// type.
import ./glacier { Glacier }
import ./saga { Saga }

pub fn kept_game(number: Int, saga: Saga) -> Text {
  portraits = saga.portraits.map(it => `{"percent":` + "{it.percent},{cells(it.glacier)}" + `}`)
  `{"glacier_number":`
    + "{number},"
    + `"ticks":`
    + "{saga.world.ticks},{cells(saga.world.glacier)},"
    + `"portraits":[`
    + portraits.join(",")
    + `]}`
}

fn cells(glacier: Glacier) -> Text {
  `"cells":[` + glacier.cells.map(it => "[{it.ice},{it.water},{it.has_refrozen}]").join(",") + "]"
}
