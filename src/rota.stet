// Which of a panel's tasters holds each tray, or has answered it. Trays count from 0.
import ./panel { Panel, TasterName }
import ./trays { Card, Cup }

pub type Turn = free | held(TasterName) | answered(TasterName, Cup)

pub fn Turn.taster(self) -> TasterName? {
  claim every name: TasterName {
    (result == name) == (self == :held(name) or Cup.all.any(cup => self == :answered(name, cup)))
  }

  match self {
    :free => none
    :held(taster) | :answered(taster, _) => taster
  }
}

pub fn Turn.cup(self) -> Cup? {
  claim (result is none) == (self is :free | :held(_))
  claim if self is :answered(_, keyed) { result == keyed }

  if self is :answered(_, cup) { cup } else { none }
}

// Each tray has one of `turns`, so it can't have two holders.
pub type Rota { pub readonly panel: Panel, pub readonly turns: List<Turn> }
  claim every turn in @turns {
    if turn.taster() is some(name) { @panel.names.has(name) }
  }
  // Nobody holds two trays.
  claim every name in @panel.names { @turns.count(turn => turn == :held(name)) <= 1 }
  // Nobody exceeds their share, even by answering the tray that they hold.
  claim if @panel.max_each is some(share) {
    every name in @panel.names { @turns.count(turn => turn.taster() == name) <= share }
  }

pub fn Rota.new(panel: Panel, trays: Size) -> Rota {
  claim result.panel == panel and result.turns.size == trays
  claim every turn in result.turns { turn is :free }

  Rota { panel, turns: List.filled(trays, Turn.free) }
}

// Returns none if these turns break one of a rota's rules.
pub fn Rota.of(panel: Panel, turns: List<Turn>) -> Rota? {
  claim if result is some(rota) { rota.panel == panel and rota.turns == turns }
  claim every kept: Rota {
    if kept.panel == panel and kept.turns == turns { result is not none }
  }

  if turns.any(turn => turn.taster() is some(name) and not panel.names.has(name)) { return none }
  for name in panel.names {
    if turns.count(turn => turn == :held(name)) > 1 { return none }
    if panel.max_each is some(share) and turns.count(turn => turn.taster() == name) > share {
      return none
    }
  }

  Rota { panel, turns }
}

pub fn Rota.held_by(self, taster: TasterName) -> Size? {
  claim (result is none) == not @turns.has(:held(taster))
  claim if result is some(tray) { @turns.get(tray) == :held(taster) }

  @turns.find(:held(taster))
}

// Why a taster wasn't given a tray.
pub type Refusal = not_on_panel | had_share | none_free

// What a taster gets for choosing their name.
pub type Offer = tray(Card) | refused(Refusal) | over

// Returns the tray that the taster holds, after giving them one if need be.
pub fn Rota.hand_out(edit self, taster: TasterName) -> Size {
  claim @panel == old @panel
  claim if refusal(old self, taster) is some(reason) {
    fails reason and @turns == old @turns
  } else {
    succeeds
      and is_due(old @turns, taster, result)
      and @turns == (old @turns).with_item_at(result, :held(taster))
  }

  if @held_by(taster) is some(tray) { return tray }
  if not @panel.names.has(taster) { fail Refusal.not_on_panel }
  if @panel.max_each is some(share) and @turns.count(turn => turn.taster() == taster) >= share {
    fail Refusal.had_share
  }

  lowest = @turns.find(:free) else fail Refusal.none_free
  @turns[lowest] = :held(taster)
  lowest
}

pub spec fn refusal(rota: Rota, taster: TasterName) -> Refusal? {
  if not rota.panel.names.has(taster) { return :not_on_panel }
  if rota.turns.has(:held(taster)) { return none }

  answered = rota.turns.count(turn => turn is :answered(name, _) and name == taster)
  if rota.panel.max_each is some(share) and answered >= share { return :had_share }
  if rota.turns.has(:free) { none } else { :none_free }
}

// A taster is due the tray that they hold, or else the lowest that's neither answered nor held.
pub spec fn is_due(turns: [Turn], taster: TasterName, tray: Int) -> Bool {
  if turns.has(:held(taster)) { return turns.get(tray) == :held(taster) }
  turns.get(tray) == :free and not turns[..tray].has(:free)
}

pub fn Rota.answer(edit self, taster: TasterName, tray: Size, cup: Cup) {
  require @turns.get(tray) == :held(taster)
  claim @panel == old @panel and @turns == (old @turns).with_item_at(tray, :answered(taster, cup))

  @turns[tray] = :answered(taster, cup)
}

// Frees the tray that the taster holds, if there is one, and returns it.
pub fn Rota.release(edit self, taster: TasterName) -> Size? {
  claim @panel == old @panel and result == (old self).held_by(taster)
  claim @turns
    == if result is some(tray) { (old @turns).with_item_at(tray, :free) } else { old @turns }

  tray = try @held_by(taster)
  @turns[tray] = :free
  tray
}
