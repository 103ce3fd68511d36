{
  "base_percent": 0,
  "handling_days": 3,
  "notice_days": 2,
  "calm_days": 7,
  "release": { "days_after_delivery": 3, "days_after_shipping": 14 },
  "growth": {
    "adds_percent": 20,
    "window_days": 7,
    "baseline_days": 28,
    "factor": 3,
    "min_sales": 300,
    "min_orders": 2,
    "new_shop_sales": 1000
  },
  "late_shipping": { "adds_percent": 30, "window_days": 14, "min_orders": 2, "min_percent": 25 },
  "payouts": { "weekdays": ["monday"], "minimum": 25, "bank_days": 2 }
}
