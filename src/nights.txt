3 tansy greta:blackboard>brass_band,examiner>drum pim jasper:exam_paper>drum,goose>carousel fergus:clock>boat,exam_paper>cake,examiner>cake
3 greta:blackboard>boat,whale>boat,goose>drum fergus:desk>boat,clock>goose wendell ines pim
3 ines pim dagmar:desk>moon,moon>drum,whale>drum vesper:clock>cake,blackboard>goose,drum>carousel wendell
3 ines yusuf:exam_paper>goose,boat>goose,drum>boat vesper:clock>brass_band,brass_band>boat pim bram
3 ursula:clock>drum,moon>cake,whale>moon ines jasper:clock>cake,examiner>whale,moon>cake pim cosmo
3 fergus:clock>cake,whale>goose kester:clock>goose,whale>brass_band,brass_band>goose ines hattie wendell
3 vesper:desk>carousel,boat>moon,drum>cake hattie cosmo ines jasper:boat>brass_band,whale>carousel
3 ines zinnia:desk>goose,drum>carousel,whale>drum greta:desk>cake,blackboard>cake,carousel>boat cosmo wendell
3 hattie jasper:desk>cake,exam_paper>carousel,moon>goose kester:desk>cake,drum>cake,carousel>boat cosmo ines
3 zinnia:clock>moon,carousel>goose pim ines bram dagmar:clock>cake,moon>drum
3 ines vesper:blackboard>cake,boat>goose,goose>drum zinnia:boat>cake,brass_band>boat greta:desk>brass_band,examiner>carousel,drum>goose wendell
3 pim ines zinnia:desk>drum,blackboard>cake,whale>goose wendell vesper:desk>boat,drum>carousel
3 greta:clock>drum,moon>cake,boat>whale pim kester:desk>drum,clock>moon,boat>brass_band ines zinnia:examiner>boat,goose>brass_band
3 ines fergus:clock>boat,boat>brass_band pim vesper:moon>carousel,whale>goose,carousel>cake greta:desk>cake,clock>carousel,moon>boat
3 ines vesper:desk>moon,blackboard>cake,carousel>boat fergus:moon>boat,boat>drum,whale>cake wendell ursula:clock>boat,moon>boat,whale>drum
3 ines rufus:clock>moon,whale>carousel,carousel>cake ursula:desk>cake,blackboard>brass_band,carousel>whale jasper:clock>moon,moon>carousel,boat>goose pim
3 fergus:blackboard>boat,moon>cake,boat>goose ines pim hattie ursula:clock>carousel,moon>boat
3 vesper:blackboard>goose,exam_paper>whale rufus:desk>whale,boat>brass_band,whale>carousel hattie cosmo yusuf:examiner>brass_band,whale>cake
3 ines hattie yusuf:drum>carousel,whale>cake vesper:blackboard>cake,drum>boat,whale>carousel wendell
3 jasper:desk>brass_band,clock>carousel,moon>carousel dagmar:boat>goose,brass_band>carousel ines pim bram
3 jasper:desk>whale,whale>goose rufus:whale>carousel,carousel>drum ines wendell zinnia:clock>carousel,whale>cake
3 hattie pim jasper:blackboard>boat,whale>brass_band wendell ursula:clock>whale,exam_paper>carousel,drum>whale
3 ursula:desk>boat,whale>drum ines pim greta:desk>boat,moon>carousel,drum>cake jasper:clock>moon,whale>cake
3 ines pim hattie yusuf:moon>whale,whale>carousel jasper:clock>carousel,moon>boat,whale>boat
3 yusuf:clock>drum,brass_band>moon ursula:clock>cake,brass_band>goose ines zinnia:clock>moon,examiner>carousel,moon>brass_band pim
3 ines wendell kester:blackboard>goose,carousel>boat dagmar:exam_paper>whale,drum>carousel,goose>carousel jasper:desk>boat,drum>brass_band,whale>cake
3 ursula:examiner>drum,boat>cake yusuf:desk>brass_band,clock>carousel,exam_paper>boat zinnia:blackboard>boat,drum>goose,carousel>boat wendell pim
3 hattie cosmo greta:desk>moon,carousel>brass_band,brass_band>whale kester:blackboard>cake,exam_paper>carousel yusuf:desk>drum,blackboard>carousel
3 pim kester:desk>boat,blackboard>brass_band,whale>boat fergus:clock>goose,drum>carousel,brass_band>whale wendell ines
3 hattie kester:exam_paper>goose,examiner>cake,drum>carousel wendell vesper:exam_paper>cake,drum>moon zinnia:clock>goose,blackboard>brass_band,moon>drum
3 dagmar:clock>goose,whale>goose fergus:clock>whale,moon>whale,brass_band>goose ines pim bram
3 yusuf:desk>carousel,moon>carousel,whale>cake hattie ines cosmo greta:clock>drum,moon>cake
3 fergus:blackboard>drum,whale>cake,goose>whale ines wendell dagmar:desk>brass_band,examiner>goose,brass_band>boat ursula:exam_paper>goose,boat>cake,whale>drum
3 ines bram pim ursula:clock>boat,whale>boat yusuf:clock>whale,whale>cake
3 kester:clock>whale,blackboard>cake,carousel>drum zinnia:examiner>carousel,drum>goose rufus:blackboard>drum,carousel>brass_band pim ines
3 hattie tansy cosmo dagmar:blackboard>cake,exam_paper>drum,goose>cake fergus:blackboard>carousel,moon>drum
3 tansy ines vesper:clock>drum,whale>moon pim zinnia:desk>brass_band,clock>cake,goose>cake
3 yusuf:clock>carousel,whale>drum zinnia:whale>boat,carousel>cake ines jasper:boat>whale,carousel>drum pim
3 yusuf:examiner>brass_band,carousel>whale,brass_band>cake hattie fergus:desk>brass_band,exam_paper>boat,carousel>boat dagmar:blackboard>carousel,drum>cake wendell
3 ines cosmo dagmar:exam_paper>cake,moon>boat,boat>drum zinnia:exam_paper>brass_band,moon>cake,carousel>moon pim
3 dagmar:blackboard>cake,whale>carousel ines hattie yusuf:boat>whale,drum>brass_band,carousel>brass_band cosmo
3 jasper:boat>cake,carousel>boat ines pim ursula:desk>drum,boat>carousel kester:clock>goose,moon>cake,whale>boat
3 yusuf:desk>goose,boat>drum pim ines fergus:clock>boat,moon>cake,boat>cake dagmar:clock>moon,goose>carousel
3 pim hattie jasper:exam_paper>boat,examiner>carousel,whale>boat cosmo yusuf:clock>goose,blackboard>drum,boat>brass_band
3 ines dagmar:desk>moon,clock>moon,examiner>cake pim vesper:moon>carousel,brass_band>cake kester:clock>carousel,whale>brass_band
3 rufus:whale>drum,carousel>boat ines pim jasper:clock>boat,whale>cake ursula:boat>carousel,drum>cake
3 yusuf:blackboard>drum,goose>carousel ursula:drum>goose,carousel>boat pim wendell ines
3 zinnia:boat>goose,brass_band>drum ines wendell fergus:clock>goose,blackboard>boat,drum>cake ursula:desk>goose,drum>brass_band
3 ines pim bram rufus:clock>boat,moon>boat,whale>brass_band dagmar:clock>moon,drum>boat
3 yusuf:carousel>goose,brass_band>whale ursula:desk>brass_band,goose>cake,carousel>goose cosmo hattie greta:blackboard>carousel,exam_paper>carousel,moon>brass_band
3 dagmar:blackboard>cake,whale>moon,carousel>cake yusuf:blackboard>goose,carousel>boat pim wendell ines
3 ines hattie pim greta:boat>cake,whale>carousel,brass_band>carousel ursula:clock>brass_band,blackboard>carousel
3 vesper:clock>cake,drum>goose,brass_band>cake cosmo hattie rufus:exam_paper>brass_band,boat>brass_band,drum>carousel ines
3 yusuf:desk>carousel,blackboard>whale,boat>goose odile wendell dagmar:exam_paper>cake,boat>cake,whale>boat ines
3 hattie ines cosmo greta:clock>brass_band,boat>brass_band,drum>brass_band vesper:desk>carousel,moon>cake,boat>goose
3 ines pim hattie jasper:boat>carousel,whale>carousel vesper:clock>carousel,whale>boat
3 ines hattie pim dagmar:moon>goose,whale>brass_band,carousel>moon greta:clock>carousel,moon>cake,goose>brass_band
3 rufus:exam_paper>cake,boat>goose ines dagmar:exam_paper>whale,examiner>whale,carousel>drum cosmo ursula:desk>drum,blackboard>brass_band,boat>cake
3 ines pim bram dagmar:moon>drum,whale>drum jasper:clock>moon,drum>whale
3 hattie pim cosmo ursula:blackboard>carousel,exam_paper>drum,drum>carousel kester:blackboard>drum,examiner>carousel
3 greta:blackboard>goose,whale>carousel ines hattie wendell ursula:desk>brass_band,clock>moon,drum>moon
3 dagmar:blackboard>brass_band,examiner>boat bram pim jasper:clock>moon,drum>moon fergus:clock>boat,exam_paper>whale
3 ines bram pim kester:desk>moon,clock>boat dagmar:moon>carousel,boat>brass_band,drum>goose
3 pim hattie kester:examiner>moon,whale>drum,carousel>whale cosmo vesper:clock>cake,blackboard>brass_band,exam_paper>carousel
3 greta:desk>cake,whale>cake jasper:desk>goose,whale>drum,goose>drum ines zinnia:exam_paper>goose,moon>whale,drum>whale wendell
3 ines vesper:blackboard>goose,moon>boat,whale>cake pim rufus:desk>boat,clock>moon wendell
3 zinnia:exam_paper>cake,drum>carousel,brass_band>boat hattie cosmo jasper:desk>moon,blackboard>drum,exam_paper>drum fergus:exam_paper>carousel,boat>brass_band,drum>carousel
3 wendell ines pim greta:desk>drum,clock>cake,boat>brass_band jasper:exam_paper>goose,moon>boat,whale>boat
3 kester:desk>cake,blackboard>carousel,whale>boat ines pim jasper:desk>drum,boat>drum,brass_band>whale vesper:clock>moon,moon>drum,whale>brass_band
3 pim greta:desk>brass_band,clock>drum,whale>drum kester:moon>goose,drum>brass_band,brass_band>carousel ines zinnia:blackboard>drum,whale>cake
3 ines jasper:desk>moon,exam_paper>goose,goose>drum kester:clock>goose,whale>carousel greta:moon>boat,whale>cake,goose>cake pim
3 ines pim kester:desk>drum,examiner>boat,carousel>goose vesper:desk>moon,clock>carousel,moon>carousel wendell
3 ines hattie ursula:moon>boat,boat>carousel pim greta:clock>boat,exam_paper>whale,moon>carousel
3 pim hattie ines jasper:whale>brass_band,carousel>drum greta:clock>carousel,drum>cake,goose>whale
3 jasper:whale>drum,carousel>boat pim wendell ines kester:moon>boat,whale>cake
3 ursula:blackboard>brass_band,exam_paper>boat wendell vesper:examiner>boat,boat>whale pim kester:clock>goose,moon>drum,boat>drum
3 fergus:boat>drum,carousel>boat ines dagmar:desk>moon,clock>carousel,boat>cake pim ursula:exam_paper>cake,moon>boat,boat>carousel
3 rufus:exam_paper>boat,whale>goose pim hattie jasper:blackboard>drum,exam_paper>moon,examiner>carousel cosmo
3 ines pim bram dagmar:clock>boat,moon>boat,whale>moon vesper:clock>moon,drum>boat
3 ines pim bram greta:clock>boat,goose>drum ursula:clock>cake,moon>boat,drum>boat
3 yusuf:blackboard>carousel,examiner>drum vesper:exam_paper>brass_band,carousel>brass_band pim fergus:examiner>cake,carousel>boat wendell
3 ines dagmar:whale>carousel,carousel>cake,brass_band>moon yusuf:desk>brass_band,moon>brass_band,whale>moon kester:desk>whale,clock>cake cosmo
3 hattie pim fergus:clock>carousel,blackboard>boat,exam_paper>brass_band greta:clock>boat,moon>drum,whale>boat rufus:examiner>brass_band,boat>carousel,drum>moon
3 pim vesper:desk>boat,clock>goose,brass_band>moon wendell ines yusuf:exam_paper>moon,moon>brass_band,drum>boat
3 jasper:clock>drum,moon>drum,brass_band>carousel ines vesper:clock>brass_band,brass_band>whale ursula:boat>brass_band,whale>brass_band,carousel>cake pim
3 kester:clock>moon,whale>goose,goose>cake yusuf:clock>cake,whale>boat ines jasper:exam_paper>carousel,moon>cake,goose>whale pim
3 vesper:clock>drum,exam_paper>boat,drum>cake fergus:blackboard>brass_band,drum>moon,whale>boat hattie pim yusuf:moon>carousel,boat>carousel,whale>moon
3 ines yusuf:blackboard>drum,whale>cake,carousel>boat dagmar:exam_paper>cake,boat>whale,drum>whale pim jasper:clock>drum,blackboard>boat,whale>moon
3 jasper:clock>goose,carousel>goose fergus:blackboard>carousel,exam_paper>boat,goose>brass_band yusuf:goose>drum,carousel>brass_band zinnia:desk>brass_band,examiner>goose wendell pim
3 jasper:examiner>drum,drum>carousel pim kester:drum>goose,carousel>boat,brass_band>boat wendell ines cosmo
3 cosmo jasper:clock>cake,moon>carousel,whale>boat ines hattie dagmar:moon>whale,boat>carousel greta:boat>brass_band,drum>carousel
3 dagmar:whale>boat,carousel>goose ines wendell fergus:examiner>boat,carousel>brass_band pim cosmo
3 yusuf:exam_paper>boat,moon>goose,whale>carousel hattie pim cosmo greta:desk>drum,clock>moon,moon>drum dagmar:blackboard>carousel,moon>whale,drum>brass_band
3 ines greta:boat>brass_band,drum>whale,whale>brass_band hattie dagmar:clock>drum,drum>cake ursula:desk>cake,drum>boat wendell
3 jasper:clock>moon,boat>goose dagmar:blackboard>goose,moon>cake,whale>goose ines vesper:exam_paper>whale,moon>drum pim odile
3 vesper:blackboard>boat,whale>brass_band pim zinnia:desk>boat,clock>cake,brass_band>drum wendell ines jasper:examiner>goose,drum>brass_band
3 wendell ines greta:drum>boat,whale>goose,goose>cake pim hattie yusuf:desk>goose,moon>carousel,goose>whale
3 vesper:carousel>cake,brass_band>goose ines yusuf:exam_paper>whale,goose>brass_band,carousel>boat cosmo rufus:boat>carousel,carousel>cake pim
3 rufus:blackboard>boat,moon>cake,drum>boat ines hattie pim cosmo ursula:clock>goose,moon>carousel,drum>cake
3 pim hattie ines cosmo rufus:boat>whale,carousel>boat ursula:boat>whale,whale>carousel
3 kester:exam_paper>carousel,brass_band>moon hattie fergus:examiner>brass_band,brass_band>carousel cosmo ursula:clock>brass_band,blackboard>drum zinnia:clock>whale,exam_paper>cake,drum>goose
3 ines zinnia:exam_paper>carousel,boat>cake tansy hattie rufus:clock>whale,blackboard>moon,drum>whale wendell
3 ursula:desk>brass_band,boat>cake odile zinnia:examiner>boat,moon>cake,carousel>boat ines vesper:blackboard>carousel,drum>moon,whale>carousel dagmar:clock>boat,boat>drum
3 ursula:desk>brass_band,carousel>boat,brass_band>whale hattie rufus:blackboard>carousel,exam_paper>brass_band tansy wendell cosmo
3 fergus:clock>goose,blackboard>boat ines pim hattie vesper:moon>carousel,boat>whale,carousel>goose ursula:blackboard>brass_band,boat>carousel,goose>moon
3 dagmar:blackboard>goose,exam_paper>boat,whale>drum kester:desk>boat,blackboard>moon,whale>boat bram greta:drum>brass_band,whale>goose rufus:clock>boat,examiner>drum,drum>carousel wendell
3 pim hattie rufus:exam_paper>carousel,whale>drum,goose>whale cosmo ines dagmar:blackboard>carousel,moon>brass_band,drum>goose
3 rufus:blackboard>carousel,carousel>cake greta:clock>boat,blackboard>whale ursula:desk>drum,boat>carousel pim ines zinnia:exam_paper>brass_band,drum>goose,whale>carousel
3 yusuf:blackboard>cake,exam_paper>drum zinnia:clock>whale,blackboard>carousel fergus:drum>whale,whale>drum hattie greta:drum>brass_band,whale>carousel cosmo
3 ines yusuf:blackboard>carousel,boat>drum,whale>carousel jasper:desk>boat,clock>whale vesper:desk>brass_band,moon>whale,drum>whale pim bram
3 jasper:exam_paper>goose,moon>whale,boat>cake ursula:desk>moon,examiner>brass_band,whale>carousel fergus:moon>boat,drum>carousel wendell vesper:clock>carousel,blackboard>carousel,moon>brass_band ines
3 hattie pim cosmo rufus:exam_paper>whale,whale>moon jasper:exam_paper>drum,boat>carousel,whale>drum ines
3 odile rufus:boat>carousel,brass_band>whale greta:clock>cake,boat>cake,brass_band>drum ines bram yusuf:examiner>moon,drum>brass_band
3 pim hattie cosmo ines greta:blackboard>boat,boat>goose,carousel>moon jasper:moon>carousel,drum>whale,carousel>boat
3 kester:desk>cake,boat>cake,drum>goose hattie zinnia:examiner>whale,drum>boat,whale>brass_band wendell ines rufus:drum>carousel,whale>boat
3 jasper:clock>cake,whale>moon,goose>moon cosmo ines hattie fergus:clock>moon,drum>carousel bram
3 fergus:goose>carousel,brass_band>moon jasper:desk>whale,exam_paper>goose ines hattie cosmo wendell
3 odile yusuf:desk>whale,boat>cake,goose>whale fergus:moon>goose,whale>cake ines dagmar:desk>boat,moon>cake,boat>moon vesper:clock>boat,moon>carousel,goose>boat
3 kester:blackboard>cake,exam_paper>boat,boat>goose ines rufus:whale>cake,brass_band>carousel zinnia:boat>brass_band,drum>moon,brass_band>boat odile dagmar:clock>boat,goose>boat
3 rufus:blackboard>moon,moon>whale vesper:moon>goose,whale>drum,brass_band>goose ines wendell odile bram
3 kester:clock>moon,drum>moon,carousel>brass_band vesper:desk>carousel,blackboard>boat,carousel>brass_band ines fergus:desk>carousel,exam_paper>brass_band,moon>cake yusuf:examiner>carousel,moon>drum pim
3 hattie pim yusuf:exam_paper>boat,drum>goose,carousel>brass_band cosmo dagmar:clock>boat,blackboard>brass_band jasper:blackboard>boat,moon>boat
3 pim hattie cosmo ines fergus:desk>carousel,boat>carousel,carousel>goose rufus:exam_paper>carousel,boat>brass_band,drum>moon
3 pim ines ursula:moon>boat,boat>drum,carousel>cake odile yusuf:moon>drum,brass_band>carousel cosmo
3 hattie dagmar:examiner>cake,carousel>moon,brass_band>whale rufus:exam_paper>carousel,drum>brass_band,brass_band>moon fergus:moon>brass_band,whale>cake,carousel>drum cosmo ines
3 dagmar:desk>brass_band,goose>whale,brass_band>cake hattie jasper:whale>goose,goose>cake ines wendell rufus:exam_paper>carousel,drum>moon
3 rufus:desk>boat,boat>cake,whale>cake ines dagmar:examiner>boat,brass_band>drum pim zinnia:moon>carousel,drum>goose,brass_band>boat cosmo
3 jasper:clock>boat,brass_band>goose bram pim ines dagmar:blackboard>boat,whale>boat yusuf:blackboard>whale,exam_paper>moon,whale>drum
3 ines ursula:drum>goose,carousel>drum,brass_band>drum yusuf:clock>cake,drum>carousel,goose>boat rufus:whale>brass_band,carousel>boat wendell pim
3 fergus:clock>boat,goose>whale,carousel>whale pim bram ines kester:clock>drum,drum>whale,whale>brass_band jasper:exam_paper>whale,whale>boat
3 rufus:moon>carousel,whale>carousel,goose>carousel greta:blackboard>moon,examiner>brass_band hattie jasper:exam_paper>boat,moon>cake,drum>goose cosmo zinnia:blackboard>cake,moon>carousel,boat>whale
3 rufus:exam_paper>cake,drum>boat,carousel>cake pim vesper:exam_paper>goose,carousel>boat wendell jasper:blackboard>goose,exam_paper>whale ines
3 greta:clock>carousel,blackboard>brass_band yusuf:carousel>whale,brass_band>drum tansy jasper:exam_paper>carousel,goose>boat hattie vesper:exam_paper>cake,moon>boat,drum>carousel
3 jasper:desk>cake,moon>drum,boat>drum greta:desk>cake,examiner>moon,whale>cake ines ursula:blackboard>drum,carousel>goose cosmo yusuf:desk>moon,clock>cake,goose>carousel
3 jasper:desk>brass_band,moon>drum yusuf:examiner>cake,brass_band>boat ines kester:blackboard>moon,brass_band>cake cosmo odile
3 dagmar:boat>goose,brass_band>boat rufus:desk>boat,boat>drum fergus:clock>brass_band,boat>cake zinnia:examiner>brass_band,brass_band>drum ines wendell
3 pim greta:clock>moon,blackboard>boat,brass_band>goose zinnia:clock>drum,brass_band>whale ines bram yusuf:blackboard>drum,boat>carousel
3 ines jasper:desk>drum,blackboard>carousel,carousel>drum pim tansy wendell rufus:drum>boat,whale>carousel
3 vesper:boat>whale,brass_band>boat fergus:desk>brass_band,exam_paper>drum,carousel>goose rufus:blackboard>boat,examiner>carousel hattie wendell dagmar:boat>brass_band,drum>carousel,goose>whale
3 greta:exam_paper>goose,brass_band>goose ines cosmo dagmar:desk>drum,whale>cake fergus:desk>goose,boat>moon,goose>cake yusuf:exam_paper>cake,boat>goose,goose>whale
3 ursula:boat>goose,drum>moon ines dagmar:desk>drum,boat>moon,whale>carousel bram vesper:moon>boat,boat>cake,drum>boat rufus:clock>boat,drum>cake
3 greta:examiner>brass_band,carousel>drum kester:exam_paper>carousel,boat>whale rufus:desk>boat,drum>cake hattie cosmo jasper:blackboard>whale,moon>cake,goose>moon
3 vesper:examiner>drum,moon>boat,drum>whale fergus:blackboard>drum,carousel>whale jasper:drum>brass_band,whale>cake wendell pim ines
3 ines pim hattie zinnia:whale>drum,carousel>brass_band ursula:moon>carousel,drum>carousel cosmo
3 ines rufus:exam_paper>moon,examiner>drum,boat>moon tansy hattie yusuf:moon>carousel,boat>goose wendell
3 rufus:whale>drum,carousel>boat ines bram pim odile greta:moon>carousel,drum>whale
3 zinnia:blackboard>drum,moon>cake,boat>moon pim kester:clock>boat,blackboard>cake fergus:clock>brass_band,boat>drum,drum>carousel yusuf:exam_paper>moon,drum>boat ines
3 wendell vesper:blackboard>goose,drum>carousel ines yusuf:boat>goose,goose>carousel jasper:clock>carousel,boat>cake,carousel>drum greta:desk>carousel,goose>cake
3 wendell ursula:clock>cake,examiner>cake,brass_band>cake kester:examiner>drum,moon>boat,whale>drum ines cosmo pim
3 cosmo hattie jasper:boat>moon,whale>carousel,carousel>goose tansy kester:blackboard>carousel,exam_paper>carousel yusuf:clock>cake,exam_paper>moon,moon>goose
3 ines vesper:clock>whale,examiner>drum dagmar:drum>cake,whale>carousel zinnia:desk>whale,goose>carousel jasper:desk>drum,drum>boat,brass_band>cake cosmo
3 yusuf:drum>goose,carousel>boat fergus:blackboard>drum,examiner>carousel rufus:boat>brass_band,carousel>brass_band pim wendell ines
3 greta:examiner>carousel,whale>boat vesper:desk>carousel,carousel>cake jasper:whale>carousel,carousel>brass_band fergus:desk>whale,exam_paper>whale,examiner>cake cosmo ines
3 pim ines hattie ursula:desk>moon,exam_paper>whale,carousel>goose cosmo dagmar:desk>drum,clock>goose,goose>cake
3 rufus:blackboard>brass_band,carousel>goose pim ines hattie greta:clock>carousel,drum>carousel wendell
3 hattie ines rufus:desk>brass_band,blackboard>carousel,drum>cake yusuf:desk>moon,blackboard>boat,drum>goose wendell jasper:boat>cake,whale>brass_band
3 ines cosmo fergus:blackboard>drum,brass_band>carousel kester:blackboard>goose,drum>carousel,carousel>brass_band pim bram
3 pim hattie ines wendell yusuf:clock>cake,whale>brass_band,goose>brass_band ursula:clock>cake,whale>goose
3 yusuf:blackboard>brass_band,exam_paper>boat,examiner>drum tansy hattie pim cosmo vesper:clock>drum,boat>brass_band,drum>boat
3 zinnia:examiner>brass_band,drum>goose fergus:drum>goose,carousel>goose,brass_band>carousel wendell ursula:exam_paper>boat,drum>brass_band greta:blackboard>drum,examiner>carousel pim
3 dagmar:drum>moon,whale>goose hattie zinnia:desk>whale,drum>cake,brass_band>whale rufus:blackboard>brass_band,moon>cake,goose>brass_band ines wendell
3 greta:desk>whale,whale>moon zinnia:whale>cake,carousel>boat cosmo kester:clock>brass_band,boat>carousel,brass_band>cake ines dagmar:desk>moon,exam_paper>brass_band
3 kester:whale>cake,brass_band>whale ines hattie pim rufus:moon>carousel,drum>brass_band,whale>goose cosmo
3 ines cosmo dagmar:whale>goose,carousel>whale yusuf:whale>drum,goose>brass_band,carousel>moon pim jasper:moon>brass_band,whale>cake
3 greta:blackboard>goose,whale>cake,brass_band>cake ines hattie wendell cosmo kester:blackboard>carousel,drum>brass_band,goose>boat
3 zinnia:exam_paper>boat,examiner>carousel hattie fergus:boat>brass_band,drum>brass_band,whale>cake cosmo jasper:blackboard>drum,moon>cake yusuf:blackboard>carousel,moon>drum
3 ines wendell jasper:carousel>drum,brass_band>cake kester:desk>brass_band,examiner>goose,carousel>brass_band dagmar:clock>goose,whale>carousel vesper:blackboard>boat,drum>carousel,whale>boat
3 yusuf:boat>whale,goose>boat,brass_band>boat ines pim bram odile vesper:clock>goose,moon>carousel,drum>brass_band
3 vesper:exam_paper>carousel,carousel>whale rufus:blackboard>brass_band,carousel>boat zinnia:desk>carousel,blackboard>whale,whale>brass_band hattie greta:desk>goose,clock>carousel wendell
3 hattie yusuf:clock>cake,exam_paper>carousel greta:exam_paper>whale,drum>carousel,whale>drum jasper:clock>carousel,drum>brass_band,whale>brass_band cosmo fergus:blackboard>drum,moon>brass_band
3 jasper:exam_paper>drum,whale>boat,carousel>moon zinnia:blackboard>drum,drum>boat pim fergus:moon>boat,drum>goose,goose>moon wendell ursula:examiner>brass_band,drum>moon
3 ines zinnia:moon>brass_band,boat>drum ursula:clock>moon,moon>cake,whale>boat pim greta:desk>brass_band,moon>drum kester:drum>boat,goose>drum
3 vesper:clock>drum,drum>cake,whale>moon fergus:desk>goose,drum>boat,whale>carousel ursula:clock>whale,boat>carousel ines bram pim
3 wendell rufus:blackboard>boat,boat>goose jasper:clock>goose,examiner>boat pim ursula:exam_paper>brass_band,moon>goose zinnia:exam_paper>moon,examiner>goose,whale>goose
3 hattie pim greta:exam_paper>drum,examiner>carousel,whale>moon cosmo zinnia:blackboard>drum,drum>goose kester:blackboard>cake,moon>brass_band,goose>brass_band
3 ines wendell jasper:clock>cake,exam_paper>goose,goose>brass_band yusuf:blackboard>brass_band,boat>goose,carousel>goose pim odile
3 pim hattie ines zinnia:exam_paper>drum,carousel>drum cosmo ursula:clock>boat,moon>cake,goose>moon
3 pim hattie rufus:exam_paper>drum,whale>drum cosmo vesper:blackboard>whale,moon>boat jasper:desk>brass_band,moon>brass_band,boat>brass_band
3 yusuf:blackboard>whale,examiner>brass_band greta:blackboard>moon,exam_paper>carousel,brass_band>cake jasper:examiner>goose,carousel>boat cosmo wendell vesper:desk>goose,blackboard>whale,examiner>moon
3 fergus:moon>goose,brass_band>drum ursula:blackboard>moon,moon>brass_band ines wendell odile bram
3 jasper:examiner>carousel,boat>goose fergus:desk>boat,boat>carousel ursula:boat>cake,carousel>whale ines kester:whale>brass_band,carousel>whale wendell
3 ursula:blackboard>boat,whale>carousel bram pim ines zinnia:exam_paper>carousel,moon>boat dagmar:clock>moon,drum>boat
3 fergus:clock>boat,goose>carousel pim bram ines greta:desk>moon,exam_paper>boat,whale>goose ursula:blackboard>drum,exam_paper>boat,goose>whale
3 rufus:desk>goose,examiner>drum jasper:boat>cake,drum>brass_band,goose>carousel vesper:desk>brass_band,exam_paper>carousel,carousel>cake cosmo zinnia:blackboard>brass_band,drum>goose,carousel>boat wendell
3 pim hattie cosmo ines greta:examiner>drum,boat>brass_band,carousel>moon jasper:moon>carousel,boat>whale,drum>goose
3 hattie kester:clock>carousel,exam_paper>brass_band dagmar:clock>goose,exam_paper>boat,drum>boat tansy wendell yusuf:blackboard>goose,exam_paper>boat,whale>carousel
3 rufus:desk>goose,whale>goose,carousel>boat dagmar:desk>cake,carousel>cake,brass_band>drum ines wendell greta:clock>drum,blackboard>moon,whale>boat zinnia:boat>brass_band,whale>brass_band
3 greta:drum>whale,goose>carousel,carousel>drum wendell fergus:blackboard>boat,whale>cake pim yusuf:exam_paper>brass_band,moon>brass_band,goose>carousel ines
3 kester:desk>boat,boat>cake vesper:blackboard>moon,boat>cake zinnia:moon>whale,boat>goose,carousel>cake ines dagmar:exam_paper>goose,carousel>drum wendell
3 kester:boat>goose,carousel>moon ines yusuf:clock>boat,boat>cake tansy pim wendell
3 pim ursula:exam_paper>cake,examiner>drum greta:blackboard>moon,exam_paper>drum,brass_band>boat tansy zinnia:desk>cake,moon>brass_band,goose>carousel odile
3 greta:examiner>carousel,whale>drum,carousel>boat cosmo wendell kester:desk>brass_band,exam_paper>goose jasper:blackboard>cake,goose>boat zinnia:desk>whale,blackboard>goose
3 dagmar:desk>brass_band,drum>whale,carousel>drum hattie rufus:clock>carousel,boat>goose tansy wendell ines
3 dagmar:desk>drum,goose>moon,brass_band>cake ines fergus:drum>carousel,carousel>cake,brass_band>drum pim greta:exam_paper>boat,moon>goose,brass_band>carousel cosmo
3 fergus:desk>brass_band,examiner>boat,carousel>cake jasper:desk>goose,examiner>whale,carousel>drum greta:clock>moon,blackboard>carousel,drum>cake cosmo ursula:exam_paper>drum,drum>carousel,goose>drum bram
3 ines hattie pim dagmar:clock>goose,moon>carousel,carousel>whale tansy zinnia:moon>boat,goose>carousel
3 wendell rufus:blackboard>brass_band,examiner>boat pim zinnia:drum>boat,goose>drum,carousel>drum vesper:desk>drum,boat>cake,drum>carousel ines
3 ines jasper:drum>cake,brass_band>goose kester:clock>brass_band,brass_band>cake wendell tansy fergus:desk>brass_band,boat>carousel,whale>goose
3 yusuf:blackboard>carousel,exam_paper>moon tansy ursula:desk>drum,examiner>whale,carousel>brass_band jasper:examiner>carousel,carousel>cake cosmo wendell
3 ines pim ursula:moon>cake,boat>drum tansy jasper:clock>brass_band,moon>brass_band,boat>carousel yusuf:clock>boat,examiner>whale
3 dagmar:examiner>brass_band,moon>goose,boat>whale greta:exam_paper>boat,examiner>moon bram pim odile fergus:clock>boat,blackboard>goose,moon>boat
3 greta:desk>carousel,clock>whale cosmo ines hattie kester:drum>moon,whale>carousel bram
3 rufus:desk>brass_band,clock>boat kester:clock>cake,boat>goose jasper:whale>moon,brass_band>boat wendell ines yusuf:exam_paper>goose,boat>goose,drum>moon
3 bram ines zinnia:drum>whale,whale>moon hattie rufus:blackboard>brass_band,drum>cake,whale>boat cosmo
3 jasper:clock>goose,brass_band>moon wendell ines rufus:desk>boat,exam_paper>moon,moon>whale vesper:desk>brass_band,drum>cake,carousel>boat dagmar:desk>whale,whale>carousel
3 yusuf:clock>boat,boat>cake bram pim zinnia:desk>boat,blackboard>boat,moon>whale ines jasper:boat>carousel,drum>carousel
3 vesper:blackboard>boat,exam_paper>whale,carousel>whale tansy zinnia:desk>carousel,drum>cake hattie cosmo wendell
3 vesper:examiner>goose,goose>boat wendell zinnia:desk>goose,boat>goose ines dagmar:desk>goose,exam_paper>cake,brass_band>cake greta:whale>brass_band,goose>carousel
3 zinnia:moon>whale,goose>drum,brass_band>whale ines cosmo fergus:blackboard>goose,boat>moon,whale>moon greta:clock>cake,moon>cake,goose>boat ursula:desk>goose,boat>cake
3 tansy ines pim hattie zinnia:moon>carousel,boat>whale kester:clock>boat,boat>goose
3 ursula:examiner>boat,carousel>whale bram pim kester:clock>drum,exam_paper>boat rufus:moon>boat,boat>brass_band vesper:blackboard>boat,moon>goose,boat>cake
3 vesper:blackboard>drum,drum>carousel zinnia:blackboard>drum,moon>carousel,drum>cake hattie rufus:clock>carousel,exam_paper>drum cosmo jasper:exam_paper>brass_band,moon>drum
3 hattie rufus:moon>drum,drum>cake,carousel>boat cosmo ines yusuf:clock>carousel,blackboard>goose,moon>cake vesper:drum>whale,whale>moon
3 kester:examiner>whale,moon>boat fergus:blackboard>moon,exam_paper>boat wendell vesper:blackboard>goose,boat>goose,carousel>cake tansy pim
3 yusuf:examiner>drum,goose>drum,carousel>cake cosmo rufus:exam_paper>carousel,carousel>whale,brass_band>cake greta:desk>cake,blackboard>brass_band,moon>drum fergus:moon>brass_band,drum>brass_band pim
3 ines fergus:desk>cake,whale>carousel jasper:desk>drum,boat>moon,whale>brass_band rufus:clock>boat,exam_paper>cake,carousel>whale pim zinnia:examiner>boat,moon>carousel
3 kester:desk>drum,brass_band>carousel ursula:examiner>whale,drum>cake cosmo yusuf:blackboard>brass_band,whale>drum,brass_band>drum fergus:blackboard>whale,exam_paper>boat bram
3 zinnia:blackboard>brass_band,moon>boat,whale>cake yusuf:clock>whale,boat>goose,goose>cake dagmar:examiner>moon,whale>goose ines pim vesper:desk>cake,goose>cake
3 rufus:whale>cake,carousel>brass_band hattie cosmo kester:moon>carousel,drum>cake,brass_band>cake zinnia:blackboard>drum,exam_paper>brass_band,brass_band>goose jasper:clock>cake,blackboard>moon,drum>moon
3 wendell jasper:exam_paper>whale,moon>carousel,drum>cake tansy pim greta:desk>moon,clock>brass_band,brass_band>cake ines
3 kester:desk>boat,moon>goose,carousel>drum dagmar:desk>moon,clock>brass_band,boat>carousel fergus:carousel>goose,brass_band>carousel ines pim bram
3 pim hattie cosmo ines greta:blackboard>drum,drum>carousel ursula:clock>cake,exam_paper>brass_band,whale>drum
3 tansy fergus:exam_paper>carousel,carousel>brass_band hattie jasper:drum>moon,goose>brass_band,carousel>boat kester:clock>brass_band,blackboard>carousel yusuf:clock>carousel,boat>cake,drum>whale
3 zinnia:desk>cake,carousel>brass_band,brass_band>boat jasper:desk>boat,carousel>whale cosmo vesper:clock>whale,exam_paper>carousel,goose>carousel ines greta:examiner>carousel,boat>cake
3 fergus:desk>brass_band,boat>brass_band,carousel>moon hattie greta:desk>boat,clock>carousel tansy wendell ines
3 yusuf:examiner>moon,whale>moon,goose>carousel hattie kester:blackboard>boat,exam_paper>cake,drum>whale dagmar:exam_paper>goose,drum>cake,brass_band>boat wendell fergus:drum>moon,whale>brass_band
3 hattie jasper:moon>carousel,whale>carousel ines fergus:blackboard>moon,whale>moon,brass_band>cake dagmar:clock>cake,boat>brass_band ursula:desk>moon,clock>brass_band,whale>cake
3 wendell fergus:clock>cake,blackboard>boat,examiner>brass_band yusuf:desk>goose,boat>carousel pim ursula:exam_paper>boat,moon>carousel kester:blackboard>carousel,exam_paper>whale,drum>goose
3 vesper:desk>boat,examiner>drum,goose>boat wendell dagmar:clock>goose,blackboard>cake,exam_paper>whale greta:blackboard>goose,brass_band>carousel cosmo zinnia:moon>drum,drum>whale,goose>drum
3 ines jasper:boat>cake,whale>boat,carousel>cake pim zinnia:exam_paper>whale,examiner>goose,boat>drum ursula:desk>carousel,clock>boat dagmar:clock>cake,moon>boat
3 greta:blackboard>cake,whale>carousel,carousel>brass_band ursula:blackboard>whale,exam_paper>boat,examiner>brass_band hattie wendell vesper:desk>moon,drum>whale cosmo
3 ines kester:exam_paper>goose,whale>brass_band,carousel>brass_band jasper:blackboard>moon,moon>brass_band,whale>carousel pim vesper:desk>boat,clock>cake wendell
3 fergus:examiner>boat,moon>brass_band,goose>whale dagmar:examiner>goose,boat>cake ines zinnia:desk>boat,blackboard>brass_band wendell cosmo
3 pim kester:drum>boat,carousel>goose,brass_band>goose jasper:blackboard>carousel,whale>boat,carousel>cake ines wendell fergus:desk>whale,blackboard>goose,drum>whale
3 ines rufus:drum>cake,carousel>moon,brass_band>goose ursula:desk>carousel,whale>drum hattie cosmo greta:moon>brass_band,boat>whale,whale>brass_band
3 fergus:examiner>carousel,goose>brass_band,brass_band>moon ines jasper:boat>goose,carousel>cake cosmo ursula:clock>cake,drum>boat,goose>boat rufus:desk>goose,moon>cake
3 zinnia:desk>whale,boat>drum cosmo jasper:desk>carousel,whale>carousel,carousel>cake ines tansy wendell
3 hattie greta:drum>cake,whale>brass_band ursula:exam_paper>drum,boat>cake dagmar:blackboard>carousel,boat>whale,drum>carousel kester:blackboard>drum,drum>boat wendell
3 rufus:blackboard>cake,brass_band>carousel jasper:desk>moon,blackboard>goose,boat>drum ines greta:exam_paper>whale,moon>drum vesper:blackboard>carousel,drum>carousel wendell dagmar:clock>goose,exam_paper>carousel,whale>brass_band
3 ursula:desk>cake,boat>drum,brass_band>carousel odile zinnia:moon>carousel,drum>brass_band greta:examiner>carousel,carousel>brass_band ines jasper:blackboard>moon,examiner>drum,whale>boat pim
3 jasper:clock>boat,carousel>goose bram odile fergus:blackboard>carousel,boat>brass_band,goose>moon ines pim rufus:desk>cake,blackboard>drum,moon>drum
3 tansy kester:examiner>carousel,carousel>whale hattie vesper:exam_paper>carousel,boat>cake,brass_band>moon ursula:blackboard>whale,drum>brass_band wendell rufus:desk>carousel,clock>brass_band,goose>drum
3 dagmar:clock>boat,examiner>carousel yusuf:boat>drum,brass_band>cake fergus:boat>brass_band,carousel>boat rufus:blackboard>carousel,examiner>goose,carousel>brass_band ines pim jasper:desk>drum,moon>brass_band,goose>brass_band
3 zinnia:examiner>boat,moon>carousel pim hattie ursula:clock>carousel,drum>goose rufus:clock>moon,exam_paper>whale,examiner>cake ines fergus:blackboard>brass_band,moon>drum,whale>brass_band
3 fergus:exam_paper>boat,drum>goose,whale>goose pim hattie cosmo wendell dagmar:examiner>goose,whale>moon,carousel>goose vesper:blackboard>drum,moon>carousel
3 kester:desk>carousel,brass_band>carousel tansy ines hattie wendell dagmar:examiner>whale,moon>drum,drum>whale yusuf:exam_paper>cake,whale>brass_band
3 rufus:examiner>carousel,carousel>whale kester:clock>brass_band,exam_paper>carousel tansy ursula:desk>whale,whale>drum zinnia:blackboard>carousel,whale>moon hattie greta:exam_paper>drum,boat>cake,goose>carousel
3 pim vesper:desk>drum,blackboard>whale kester:blackboard>carousel,examiner>drum tansy wendell zinnia:clock>goose,boat>whale ines
3 odile vesper:clock>drum,moon>cake pim zinnia:clock>drum,blackboard>boat,carousel>boat ursula:examiner>carousel,moon>brass_band ines rufus:clock>carousel,boat>carousel
3 zinnia:drum>brass_band,carousel>drum,brass_band>drum jasper:clock>whale,blackboard>carousel,boat>drum dagmar:desk>brass_band,goose>brass_band,carousel>cake tansy wendell ines bram
3 fergus:clock>goose,exam_paper>brass_band,moon>whale dagmar:exam_paper>carousel,drum>whale,carousel>drum ursula:clock>boat,brass_band>carousel vesper:desk>brass_band,examiner>brass_band rufus:blackboard>boat,examiner>cake bram pim
3 yusuf:clock>carousel,examiner>whale tansy jasper:blackboard>carousel,boat>drum,goose>brass_band cosmo vesper:desk>brass_band,drum>carousel,brass_band>goose dagmar:blackboard>drum,exam_paper>whale,goose>cake ursula:clock>cake,whale>goose,goose>moon
3 pim hattie cosmo greta:drum>goose,brass_band>whale kester:clock>drum,brass_band>drum yusuf:whale>brass_band,goose>brass_band ines
3 ines fergus:moon>cake,boat>drum,whale>goose pim tansy zinnia:moon>carousel,goose>boat,brass_band>carousel wendell vesper:examiner>drum,drum>brass_band
3 ines zinnia:examiner>moon,drum>moon,goose>drum ursula:moon>whale,whale>goose,carousel>whale cosmo bram greta:desk>boat,whale>cake wendell
3 yusuf:exam_paper>carousel,drum>cake ines zinnia:whale>boat,carousel>goose hattie pim fergus:clock>carousel,moon>brass_band dagmar:desk>cake,clock>moon,blackboard>brass_band
3 kester:desk>carousel,whale>goose ines hattie fergus:blackboard>goose,carousel>goose wendell greta:drum>goose,goose>whale cosmo
3 zinnia:blackboard>whale,carousel>goose yusuf:examiner>moon,whale>goose vesper:clock>carousel,exam_paper>moon,moon>drum kester:drum>brass_band,goose>moon,carousel>boat ursula:exam_paper>moon,moon>brass_band bram pim
3 pim tansy fergus:clock>carousel,boat>cake kester:whale>carousel,carousel>boat ines rufus:blackboard>goose,moon>carousel,carousel>whale wendell
3 rufus:blackboard>cake,moon>whale,boat>brass_band fergus:blackboard>drum,brass_band>boat ines jasper:blackboard>boat,exam_paper>goose,moon>drum pim vesper:drum>whale,carousel>boat cosmo
3 ursula:blackboard>whale,brass_band>drum dagmar:drum>whale,whale>cake hattie vesper:exam_paper>brass_band,examiner>cake,moon>carousel jasper:whale>carousel,brass_band>whale cosmo greta:clock>brass_band,blackboard>cake
3 ursula:exam_paper>boat,examiner>whale pim bram vesper:desk>boat,blackboard>boat jasper:blackboard>moon,carousel>brass_band cosmo greta:desk>whale,whale>drum
3 ines jasper:boat>whale,carousel>cake tansy zinnia:moon>boat,brass_band>whale fergus:desk>brass_band,clock>carousel dagmar:blackboard>drum,moon>cake,brass_band>cake kester:desk>cake,whale>brass_band
3 greta:examiner>goose,boat>brass_band,brass_band>moon vesper:exam_paper>brass_band,brass_band>cake ines rufus:whale>boat,carousel>drum pim wendell fergus:moon>carousel,boat>whale,drum>whale
3 hattie fergus:desk>brass_band,drum>brass_band dagmar:drum>carousel,whale>goose ines greta:whale>cake,goose>boat kester:clock>moon,blackboard>moon,whale>goose wendell
3 hattie vesper:examiner>carousel,whale>cake rufus:desk>brass_band,blackboard>whale yusuf:whale>carousel,carousel>boat cosmo zinnia:exam_paper>whale,boat>carousel,brass_band>boat greta:blackboard>brass_band,moon>brass_band
3 zinnia:drum>boat,carousel>boat greta:blackboard>drum,exam_paper>whale pim jasper:blackboard>cake,carousel>drum cosmo dagmar:examiner>whale,boat>drum yusuf:clock>brass_band,whale>carousel,carousel>drum
3 vesper:desk>cake,brass_band>cake ines ursula:desk>carousel,exam_paper>boat,brass_band>drum tansy pim fergus:clock>boat,blackboard>goose wendell
3 tansy jasper:exam_paper>whale,boat>brass_band,brass_band>drum dagmar:blackboard>brass_band,examiner>boat greta:boat>moon,drum>cake bram odile rufus:boat>carousel,whale>drum
3 jasper:clock>boat,blackboard>goose rufus:exam_paper>moon,goose>brass_band kester:moon>carousel,goose>moon greta:examiner>moon,drum>brass_band,whale>cake dagmar:moon>brass_band,carousel>goose pim bram
3 vesper:boat>whale,carousel>goose,brass_band>carousel cosmo ursula:blackboard>brass_band,carousel>drum,brass_band>cake kester:drum>carousel,brass_band>whale ines bram pim
3 wendell jasper:boat>drum,drum>brass_band kester:clock>boat,drum>carousel,whale>boat ines dagmar:examiner>whale,moon>whale,boat>drum pim fergus:desk>boat,moon>cake
3 ines wendell zinnia:boat>goose,brass_band>boat tansy kester:desk>cake,clock>brass_band,drum>boat ursula:desk>drum,boat>carousel pim
3 fergus:clock>carousel,blackboard>brass_band tansy kester:desk>carousel,carousel>brass_band,brass_band>boat bram pim ines vesper:examiner>goose,goose>brass_band
3 cosmo ursula:desk>boat,carousel>whale pim bram jasper:exam_paper>carousel,drum>brass_band,whale>moon fergus:moon>boat,boat>carousel,whale>boat ines
3 kester:exam_paper>boat,brass_band>carousel ursula:desk>brass_band,examiner>goose wendell greta:whale>moon,goose>carousel,carousel>whale cosmo vesper:moon>drum,carousel>cake dagmar:blackboard>carousel,examiner>cake
3 hattie tansy jasper:clock>cake,boat>carousel rufus:clock>carousel,whale>boat ines kester:desk>drum,boat>whale dagmar:exam_paper>moon,boat>cake,goose>cake
3 yusuf:examiner>cake,whale>carousel,carousel>whale ines tansy zinnia:desk>whale,moon>brass_band rufus:desk>cake,brass_band>goose cosmo wendell
3 rufus:drum>boat,goose>boat,carousel>brass_band wendell dagmar:examiner>boat,boat>cake pim vesper:desk>drum,brass_band>carousel fergus:exam_paper>drum,examiner>drum,moon>brass_band ines
3 cosmo tansy hattie fergus:desk>boat,blackboard>brass_band,carousel>brass_band greta:carousel>boat,brass_band>carousel rufus:exam_paper>drum,whale>carousel kester:drum>brass_band,goose>cake
3 rufus:blackboard>brass_band,exam_paper>boat yusuf:moon>drum,boat>cake,drum>goose wendell odile hattie ursula:drum>brass_band,brass_band>carousel vesper:boat>moon,drum>whale,goose>brass_band
3 jasper:blackboard>moon,drum>cake,brass_band>drum ines kester:moon>carousel,brass_band>drum hattie tansy wendell vesper:examiner>carousel,boat>brass_band
3 kester:drum>whale,brass_band>whale ines cosmo jasper:moon>goose,drum>cake,carousel>moon ursula:moon>cake,carousel>drum wendell zinnia:desk>boat,moon>whale
3 yusuf:desk>drum,carousel>goose pim wendell ines rufus:moon>brass_band,drum>goose,whale>carousel zinnia:examiner>drum,drum>moon,goose>brass_band jasper:exam_paper>whale,boat>drum,goose>moon
3 dagmar:clock>drum,whale>carousel pim yusuf:clock>whale,moon>goose,carousel>brass_band hattie jasper:desk>drum,whale>boat,carousel>goose wendell ines
3 ursula:desk>whale,examiner>boat dagmar:desk>whale,boat>cake pim jasper:exam_paper>drum,boat>goose fergus:blackboard>boat,whale>brass_band yusuf:moon>carousel,drum>whale wendell
3 pim fergus:boat>drum,whale>cake,carousel>goose vesper:clock>drum,examiner>boat cosmo rufus:blackboard>brass_band,moon>boat,boat>moon kester:exam_paper>cake,moon>carousel,drum>carousel yusuf:exam_paper>whale,moon>brass_band,goose>carousel
3 jasper:blackboard>boat,carousel>moon zinnia:clock>moon,boat>goose ursula:exam_paper>boat,moon>whale greta:examiner>boat,boat>brass_band bram pim rufus:desk>moon,moon>goose,whale>moon
3 wendell jasper:clock>cake,brass_band>whale ines dagmar:blackboard>brass_band,drum>whale bram pim vesper:desk>cake,moon>brass_band
3 dagmar:desk>carousel,clock>moon rufus:drum>goose,carousel>cake,brass_band>drum ursula:exam_paper>brass_band,moon>goose ines fergus:examiner>carousel,whale>drum,goose>whale tansy wendell
3 yusuf:clock>drum,boat>drum zinnia:exam_paper>boat,drum>cake pim vesper:examiner>boat,drum>brass_band greta:boat>drum,whale>brass_band,brass_band>cake dagmar:blackboard>brass_band,examiner>whale,boat>whale ines
3 rufus:exam_paper>brass_band,examiner>boat,whale>cake dagmar:blackboard>whale,carousel>boat vesper:exam_paper>whale,brass_band>carousel kester:clock>cake,boat>brass_band odile bram zinnia:boat>carousel,whale>boat
3 fergus:blackboard>drum,exam_paper>boat tansy bram jasper:exam_paper>brass_band,examiner>boat pim vesper:moon>drum,boat>moon,carousel>boat cosmo
3 zinnia:whale>drum,carousel>moon ines jasper:drum>cake,whale>carousel ursula:boat>whale,goose>boat,carousel>cake cosmo odile pim
3 jasper:clock>boat,examiner>moon hattie pim fergus:moon>brass_band,carousel>boat kester:exam_paper>carousel,examiner>carousel ines yusuf:boat>cake,drum>carousel,whale>brass_band
3 hattie pim dagmar:blackboard>moon,whale>drum vesper:blackboard>drum,examiner>carousel,carousel>brass_band cosmo greta:clock>brass_band,exam_paper>brass_band,whale>carousel ines
3 vesper:moon>boat,boat>goose,whale>carousel ines hattie zinnia:desk>cake,exam_paper>drum,carousel>brass_band dagmar:clock>carousel,blackboard>carousel,drum>cake jasper:clock>whale,moon>carousel,whale>brass_band pim
3 fergus:blackboard>drum,carousel>moon pim cosmo yusuf:exam_paper>drum,drum>boat tansy greta:examiner>drum,moon>cake,boat>goose dagmar:examiner>carousel,drum>carousel
3 ines wendell yusuf:clock>cake,brass_band>cake greta:blackboard>goose,goose>whale,brass_band>goose tansy pim fergus:exam_paper>cake,moon>goose
3 fergus:exam_paper>goose,examiner>drum tansy cosmo vesper:goose>drum,carousel>brass_band pim ursula:desk>whale,blackboard>brass_band zinnia:blackboard>whale,moon>brass_band,goose>cake
3 pim hattie tansy cosmo vesper:exam_paper>drum,moon>cake,goose>whale yusuf:boat>brass_band,drum>whale,carousel>drum zinnia:blackboard>carousel,examiner>goose
3 kester:clock>whale,moon>brass_band,goose>carousel tansy ursula:desk>whale,boat>cake yusuf:boat>moon,whale>carousel ines fergus:examiner>moon,carousel>boat wendell
3 dagmar:boat>cake,drum>carousel,brass_band>goose ursula:desk>boat,clock>goose rufus:boat>moon,goose>drum tansy kester:blackboard>carousel,moon>cake,whale>brass_band ines yusuf:exam_paper>moon,moon>cake,whale>carousel
3 yusuf:examiner>carousel,goose>moon,brass_band>carousel dagmar:blackboard>goose,drum>whale ines wendell rufus:blackboard>cake,drum>brass_band greta:desk>boat,drum>goose bram
3 zinnia:desk>cake,boat>drum,carousel>goose kester:blackboard>boat,moon>cake pim rufus:clock>boat,blackboard>brass_band,boat>brass_band wendell ines jasper:examiner>boat,whale>drum
3 zinnia:whale>cake,carousel>whale fergus:desk>carousel,moon>goose,whale>moon hattie cosmo ines jasper:exam_paper>carousel,whale>carousel yusuf:boat>whale,drum>cake,whale>cake
3 dagmar:desk>carousel,examiner>drum jasper:drum>goose,whale>cake zinnia:desk>brass_band,blackboard>whale ursula:blackboard>carousel,whale>drum,carousel>whale cosmo fergus:clock>cake,exam_paper>boat,goose>brass_band bram
3 cosmo fergus:desk>whale,drum>cake,brass_band>goose tansy ursula:exam_paper>drum,boat>brass_band jasper:examiner>carousel,drum>goose vesper:blackboard>cake,goose>whale dagmar:blackboard>drum,drum>moon
3 wendell tansy dagmar:clock>whale,brass_band>cake greta:examiner>brass_band,boat>goose ines fergus:desk>whale,drum>whale,whale>boat ursula:whale>carousel,goose>boat
3 hattie pim fergus:clock>boat,whale>goose bram ines greta:boat>brass_band,goose>carousel yusuf:exam_paper>brass_band,examiner>goose,drum>goose
3 ursula:clock>drum,carousel>goose cosmo pim zinnia:blackboard>drum,goose>carousel,brass_band>cake dagmar:blackboard>boat,brass_band>drum ines jasper:exam_paper>drum,boat>cake
3 kester:exam_paper>boat,examiner>brass_band pim bram dagmar:clock>whale,blackboard>boat ursula:desk>moon,clock>boat,whale>brass_band rufus:boat>brass_band,brass_band>moon zinnia:blackboard>brass_band,moon>drum
3 jasper:desk>drum,boat>goose kester:blackboard>boat,goose>carousel pim ines greta:exam_paper>moon,moon>drum,carousel>cake cosmo vesper:desk>brass_band,exam_paper>boat,moon>whale
3 ines tansy zinnia:exam_paper>brass_band,boat>brass_band,brass_band>boat wendell cosmo yusuf:desk>boat,moon>cake greta:desk>cake,drum>carousel
3 wendell greta:blackboard>boat,drum>moon dagmar:moon>cake,drum>carousel fergus:desk>brass_band,boat>moon hattie tansy rufus:clock>whale,blackboard>brass_band,exam_paper>carousel
3 vesper:examiner>carousel,goose>moon,carousel>cake ines jasper:blackboard>carousel,moon>carousel,carousel>cake rufus:exam_paper>carousel,carousel>drum pim yusuf:clock>boat,drum>carousel ursula:clock>goose,boat>brass_band,whale>carousel
3 ines pim vesper:examiner>brass_band,brass_band>drum tansy ursula:desk>boat,drum>whale,carousel>cake greta:clock>carousel,carousel>brass_band wendell
3 zinnia:drum>whale,carousel>cake jasper:clock>drum,brass_band>boat pim rufus:exam_paper>drum,whale>cake kester:examiner>boat,drum>boat,whale>cake ines vesper:whale>brass_band,goose>drum
3 greta:blackboard>drum,carousel>goose kester:exam_paper>drum,drum>whale cosmo tansy hattie pim rufus:desk>carousel,moon>carousel,whale>drum
3 fergus:desk>drum,brass_band>cake ines greta:boat>brass_band,drum>moon dagmar:clock>boat,exam_paper>drum,whale>cake ursula:moon>whale,boat>drum,whale>goose tansy wendell
3 pim greta:blackboard>drum,carousel>cake vesper:examiner>carousel,goose>boat ines ursula:boat>goose,brass_band>carousel dagmar:clock>moon,drum>brass_band zinnia:desk>drum,clock>whale
3 dagmar:blackboard>boat,examiner>whale pim bram odile cosmo zinnia:exam_paper>moon,boat>carousel,whale>moon yusuf:exam_paper>boat,goose>whale
3 rufus:examiner>goose,carousel>boat ines pim wendell dagmar:drum>whale,whale>drum,brass_band>cake fergus:whale>brass_band,goose>moon greta:desk>goose,drum>whale
3 ines pim bram yusuf:examiner>boat,moon>boat,carousel>boat odile jasper:moon>whale,drum>carousel,whale>carousel dagmar:clock>drum,whale>moon
3 jasper:blackboard>boat,drum>cake,brass_band>cake ines bram odile greta:moon>goose,brass_band>drum wendell zinnia:drum>brass_band,goose>boat
3 jasper:blackboard>cake,boat>brass_band zinnia:desk>boat,examiner>goose,whale>moon ines fergus:moon>brass_band,boat>carousel tansy rufus:goose>brass_band,carousel>cake cosmo
3 cosmo vesper:examiner>brass_band,carousel>goose kester:carousel>moon,brass_band>cake yusuf:desk>brass_band,clock>moon,brass_band>drum dagmar:desk>drum,whale>drum,goose>carousel ines pim
3 ines dagmar:boat>carousel,drum>carousel kester:boat>brass_band,carousel>goose zinnia:clock>boat,examiner>carousel,drum>moon hattie pim jasper:exam_paper>cake,moon>carousel
4 greta:blackboard>drum,whale>boat pim ines fergus:exam_paper>brass_band,carousel>moon kester:moon>carousel,drum>goose wendell ursula:clock>cake,boat>cake
4 ines fergus:exam_paper>cake,boat>moon,carousel>drum dagmar:boat>cake,whale>boat bram cosmo odile rufus:desk>drum,boat>drum
4 kester:blackboard>carousel,examiner>moon tansy zinnia:desk>drum,carousel>boat cosmo wendell ursula:clock>boat,blackboard>cake,exam_paper>boat yusuf:exam_paper>goose,moon>brass_band
4 dagmar:clock>cake,examiner>boat fergus:boat>carousel,drum>carousel jasper:clock>moon,boat>drum ines ursula:moon>cake,whale>brass_band zinnia:desk>moon,drum>moon,whale>cake odile
4 fergus:clock>drum,examiner>whale yusuf:boat>brass_band,whale>moon,brass_band>whale ines cosmo zinnia:blackboard>brass_band,examiner>carousel,moon>whale bram pim
4 jasper:exam_paper>carousel,examiner>whale fergus:desk>boat,exam_paper>brass_band,boat>brass_band pim bram vesper:clock>boat,blackboard>boat,goose>carousel cosmo rufus:examiner>cake,drum>boat,whale>boat
4 ursula:blackboard>brass_band,carousel>goose dagmar:examiner>drum,moon>goose,brass_band>whale vesper:desk>drum,drum>carousel pim wendell cosmo greta:clock>boat,exam_paper>whale,whale>boat
4 hattie greta:clock>moon,moon>goose,drum>cake dagmar:desk>cake,clock>whale,brass_band>goose jasper:examiner>brass_band,whale>brass_band ursula:moon>carousel,whale>carousel ines vesper:exam_paper>moon,boat>moon
4 fergus:exam_paper>whale,moon>drum,carousel>brass_band ines ursula:clock>moon,brass_band>drum zinnia:desk>moon,moon>carousel,brass_band>cake tansy hattie yusuf:moon>carousel,goose>cake
4 ines zinnia:boat>moon,brass_band>cake ursula:examiner>boat,whale>brass_band vesper:examiner>carousel,goose>carousel,brass_band>boat fergus:moon>goose,carousel>cake,brass_band>moon kester:clock>brass_band,carousel>goose pim
4 ines hattie greta:boat>whale,goose>drum,brass_band>carousel pim kester:whale>drum,carousel>brass_band cosmo fergus:clock>boat,boat>cake
4 ursula:boat>whale,drum>moon,brass_band>goose kester:blackboard>brass_band,examiner>drum,goose>boat tansy hattie rufus:desk>boat,exam_paper>drum,drum>cake wendell fergus:moon>carousel,drum>carousel
4 tansy wendell dagmar:blackboard>goose,brass_band>cake ines fergus:boat>whale,goose>boat pim zinnia:examiner>drum,moon>whale,boat>carousel
4 pim hattie cosmo kester:clock>boat,carousel>whale dagmar:clock>whale,goose>boat,brass_band>carousel ursula:desk>moon,blackboard>brass_band,whale>boat ines
4 tansy ines pim hattie greta:blackboard>drum,exam_paper>drum,moon>carousel kester:clock>drum,moon>boat,whale>brass_band fergus:clock>whale,boat>brass_band
4 ursula:desk>boat,exam_paper>whale kester:whale>goose,goose>brass_band wendell greta:drum>goose,whale>cake tansy vesper:blackboard>brass_band,examiner>carousel yusuf:clock>whale,blackboard>drum,exam_paper>boat
4 ursula:blackboard>moon,examiner>drum tansy jasper:desk>carousel,drum>whale,goose>whale dagmar:moon>whale,carousel>cake kester:exam_paper>drum,whale>carousel cosmo wendell
4 ines fergus:examiner>cake,moon>goose,brass_band>goose wendell dagmar:moon>whale,drum>boat cosmo greta:desk>boat,whale>boat yusuf:desk>whale,moon>cake
4 greta:desk>cake,blackboard>carousel dagmar:clock>moon,whale>drum,carousel>boat hattie wendell ursula:exam_paper>carousel,carousel>brass_band kester:exam_paper>whale,whale>boat vesper:clock>carousel,boat>brass_band,drum>goose
4 hattie greta:exam_paper>carousel,carousel>moon tansy wendell cosmo yusuf:boat>goose,whale>carousel,carousel>drum jasper:blackboard>drum,drum>carousel,carousel>whale
4 kester:drum>goose,carousel>whale,brass_band>drum greta:examiner>drum,goose>moon pim wendell tansy ursula:blackboard>moon,exam_paper>drum,whale>boat jasper:blackboard>drum,examiner>cake,goose>carousel
4 cosmo fergus:desk>boat,goose>brass_band,carousel>drum rufus:clock>cake,blackboard>carousel,brass_band>drum jasper:boat>brass_band,drum>carousel ines pim bram
4 hattie pim dagmar:clock>brass_band,whale>drum rufus:exam_paper>carousel,drum>boat ursula:exam_paper>drum,drum>moon greta:blackboard>drum,moon>boat fergus:blackboard>boat,moon>drum,goose>brass_band
4 ines zinnia:desk>moon,examiner>carousel,brass_band>whale tansy bram ursula:examiner>whale,moon>drum,drum>carousel greta:exam_paper>moon,drum>cake,carousel>brass_band cosmo
4 fergus:blackboard>carousel,exam_paper>boat ines hattie vesper:carousel>goose,brass_band>drum wendell kester:boat>drum,drum>boat,goose>carousel ursula:boat>brass_band,goose>moon
