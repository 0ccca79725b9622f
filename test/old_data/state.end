
392352669 7471 10 2 3146
