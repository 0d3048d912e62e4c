[
  {"client": "Bolt AG", "mode": "half_even", "step": 0.01, "tax": "per_line", "payable_step": 0.05},
  {"currency": "JPY", "mode": "down", "step": 1, "tax": "per_group"},
  {"mode": "half_up", "step": 0.01, "tax": "per_group"}
]
