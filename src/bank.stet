// The whole telephone system of Tarry & Linger: a script for each place.
import ./departments/delight
import ./departments/international
import ./departments/legacy
import ./departments/legal
import ./departments/sales
import ./departments/security
import ./places { Place }
import ./script { Script }

table written_for(place: Place) -> Script {
  :main            => delight.main_menu
  :everyday        => delight.everyday
  :branch          => delight.branch
  :doreen          => delight.doreen
  :cards           => delight.cards
  :accounts        => delight.accounts
  :office_closed   => delight.office_closed
  :telephone_help  => delight.telephone_help
  :hold            => delight.hold
  :still_on_hold   => delight.still_on_hold
  :call_back       => delight.call_back
  :feelings        => delight.feelings
  :whale           => delight.whale
  :survey          => delight.survey
  :hugh            => delight.hugh
  :beryl           => delight.beryl
  :sales           => sales.lobby
  :offer           => sales.offer
  :are_you_sure    => sales.are_you_sure
  :platinum        => sales.platinum
  :retention       => sales.retention
  :gavin           => sales.gavin
  :business        => sales.business
  :boardroom       => sales.boardroom
  :security        => security.lobby
  :safety_tips     => security.safety_tips
  :password        => security.password
  :first_pet       => security.first_pet
  :cleared         => security.cleared
  :fraud           => security.fraud
  :confession      => security.confession
  :raj             => security.raj
  :international   => international.lobby
  :whereabouts     => international.whereabouts
  :overseas        => international.overseas
  :ingrid          => international.ingrid
  :customs         => international.customs
  :currency        => international.currency
  :ottoline        => international.ottoline
  :legacy          => legacy.lobby
  :directory       => legacy.directory
  :notices         => legacy.notices
  :extension       => legacy.extension
  :extension_five  => legacy.extension_five
  :extension_eight => legacy.extension_eight
  :fax             => legacy.fax
  :stan            => legacy.stan
  :legal           => legal.lobby
  :preferences     => legal.preferences
  :terms           => legal.terms
  :more_terms      => legal.more_terms
  :bereavement     => legal.bereavement
  :estates         => legal.estates
  :morwenna        => legal.morwenna
}

const scripts: List<Script> = Place.all.map(place => written_for(place))

pub fn script_at(place: Place) -> read Script { scripts[Int(place)] }

const do_only_menus_have_options: Bool =
  Place.all.all(place => place.kind is :menu or script_at(place).options.is_empty())

pub proof fn only_menus_have_options(place: Place) {
  claim place.kind is :menu or script_at(place).options.is_empty()

  prove do_only_menus_have_options
}

test "a menu has a way back and uses no button twice, and nowhere else has options" {
  place = each(Place.all)
  buttons = script_at(place).options.map(option => option.button)
  expect if place.kind is :menu { buttons.has(:star) } else { buttons.is_empty() }
  expect Set.of(buttons).size == buttons.size
}

test "no two places have the same title" {
  expect Set.of(Place.all.map(place => "{place.title}")).size == Place.all.size
}
