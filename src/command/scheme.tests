// A scheme and its benchmark, for the tests of periods and years.

// It falls by 5% and recovers, then by 25% for two years, and then by 10%.
pub const scheme_rows = """
  2017-03-31,1000,,
  2017-09-30,950,,
  2018-03-31,1000,,100
  2018-09-30,700,,50
  2019-03-29,800,30,70
  2019-09-30,800,,40
  2020-03-31,900,20,80
  2020-09-30,760,,50

  """

pub const scheme_levels = """
  date,level
  2017-03-31,100
  2018-03-31,108
  2018-09-30,90
  2019-03-31,102.6
  2019-09-30,105
  2020-03-24,123.12
  2020-09-22,118
  """
