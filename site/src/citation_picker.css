label { margin-bottom: .4rem }
