{
  "budget": 6000,
  "premium_limit": 200,
  "herding": {
    "viable_herd": 50,
    "largest_herd": 400,
    "living_cost": 6000,
    "milk_value": 70,
    "restock_price": 5000,
    "birth_percent": 14,
    "hunger_line": 65,
    "bare_death_percent": 20,
    "bad_season_percent": 15,
    "local_spread": 25
  }
}
