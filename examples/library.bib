@string{ann = "Ann. of Math."}

@article{wiles95,
  author = "Wiles, Andrew",
  title = "Modular Elliptic Curves and {F}ermat's Last Theorem",
  journal = ann # " (2)", year = 1995
}

@book{serre73, title = {A Course in {Arithmetic}, year = 1973}

@inproceedings{tate67,
  author = {John Tate}, title = {$p$-Divisible Groups}, crossref = {driebergen}
}

@proceedings{driebergen,
  title = {Proceedings of a Conference on Local Fields},
  editor = {T. A. Springer}, year = 1967
}
