// How pressing a report or a case is.

import json { Json }

pub table Reason | severity: Int {
  other          | 1
  spam           | 2
  misinformation | 5
  sexual         | 10
  harassment     | 20
  hate           | 30
  violence       | 60
  self_harm      | 80
  child_safety   | 100
}

pub Reason is Json
