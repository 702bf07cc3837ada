case,filing,rule,start,period,delivery,fixed,answers,counted_from,reset_from
CV-101,Answer,after-service,2026-12-22,21,hand,,,,
CV-102,Answer,after-service,2026-12-22,21,mail,,,,
CV-103,Answer,after-service,2027-01-04,21,hand,,,,
CV-104,Opposition,after-service,2026-12-29,14,mail,,,,
CV-104,Reply,before-hearing,2027-01-25,5,hand,,Opposition,,
CV-104,Hearing,,,,,2027-01-25,,,
CV-105,Expert report,after-service,2026-12-14,30,hand,2027-01-13,,,
CV-106,Witness list,before-hearing,2027-01-20,5,hand,,,,
CV-107,Brief,after-service,2026-12-29,14,mail,,,,
CV-107,Reply brief,,,,,2027-01-15,Brief,,
CV-108,Opposition,after-service,2026-12-29,14,hand,,,,
CV-108,Reply,after-service,,7,hand,,Opposition,Opposition,
CV-109,Hearing,,,,,2027-01-27,,,2027-01-13
CV-109,Exhibits,before-hearing,,5,hand,,,Hearing,
CV-109,Brief,after-service,2026-12-30,21,hand,,,,
