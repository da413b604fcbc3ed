ann/laptop: 0 unread (exact), as of change 12
  #1 ann (deleted)
  #2 ann (deleted)
  #3 ann (edited): second try
  #4 ann (edited): four from the phone
  #5 ann (edited): five from the phone
  ! edit of #4 turned down: four from the laptop
  ! edit of #5 turned down: five from the laptop

ann/laptop: 0 unread (exact), as of change 13
  #1 ann (deleted)
  #2 ann (deleted)
  #3 ann (edited): second try
  #4 ann (deleted)
  #5 ann (edited): five from the phone
  ! edit of #5 turned down: five from the laptop

ann/laptop: 0 unread (exact) after #5, as of change 13
  #1 ann (deleted)
  #2 ann (deleted)
  #3 ann (edited): second try
  #4 ann (deleted)
  #5 ann (edited): five from the phone

