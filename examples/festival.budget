# Requests per second for the shopping festival.
levels amber, red

service shop {
  guarantee 60_000
  ceiling 120_000

  service checkout {
    guarantee 30_000
    ceiling 60_000
    weight 5
    override red { guarantee 40_000 }

    service cart { guarantee 10_000  ceiling 30_000  target 95% }
    service payment {
      guarantee 20_000  ceiling 35_000  weight 3  target 90%
      override red { guarantee 30_000  ceiling 45_000  target 95% }
    }
  }

  service search {
    guarantee 20_000
    ceiling 50_000
    weight 3
    override red { guarantee 15_000 }

    service query {
      guarantee 15_000  weight 4  target 85%
      override red { target 50% }
    }
    service suggest {
      guarantee 2_000  ceiling 8_000  target 25%
      override amber { guarantee 0  ceiling 0  target 0% }  # It stays off at red.
    }
  }

  service recommendations {
    guarantee 5_000
    ceiling 30_000
    target 30%
    override amber { ceiling 10_000  target 20% }
    override red { guarantee 0  ceiling 0  target 0% }

    service home-feed {
      guarantee 3_000  weight 2
      override red { guarantee 0 }
    }
    service also-bought {
      guarantee 1_000
      override red { guarantee 0 }
    }
  }
}
